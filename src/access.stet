// Who may do what. Handlers look inside rows only through these functions, and don't test the
// caller themselves.
import error
import server/http
import server/private_rows { Private }
import server/saved_state { Tx }
import ./reference { Reference }
import ./state { Interview, is_closed_as, Job, Query, QueryKey, QueryStatus, State }

// Who is asking. Their job is looked up for each request, so it ends as soon as it's taken away.
pub check Viewer { pub readonly id: Text, pub readonly job: Job? }

pub fn viewer_for(state: State, caller: http.SignedIn<Text>) -> Viewer {
  claim result.id == caller.id and result.job == state.staff.get(caller.id)

  Viewer { id: caller.id, job: state.staff.get(caller.id) }
}

// The same inside a change, where a handler can't choose who it's for.
pub fn writer_for(state: State, tx: Tx) -> Viewer {
  claim result.id == tx.user_id and result.job == state.staff.get(tx.user_id)

  Viewer { id: tx.user_id, job: state.staff.get(tx.user_id) }
}

pub fn Viewer.check_job(self, job: Job) {
  if @job != job {
    fail error.forbidden("your job doesn't allow that", code: "not_allowed")
  }
}

fn Viewer.is_agent_of(self, interview: Interview) -> Bool {
  @job is some(:agent) and @id == interview.opening.agent
}

// An interview is for its member, and for the agent who opened it while they're still an agent.
pub fn read_interview(viewer: Viewer, stored: Private<Interview>) -> Interview? {
  claim if result is some(interview) {
    viewer.id == stored.owner
      or (viewer.job is some(:agent) and viewer.id == interview.opening.agent)
  }

  claim if viewer.id == stored.owner { result is not none }

  interview = try stored.read(private_rows.read_as(stored.owner))
  if viewer.id == stored.owner or viewer.is_agent_of(interview) { interview } else { none }
}

// A claims handler reads an interview only once its member has approved it.
pub fn read_approved(viewer: Viewer, stored: Private<Interview>) -> Interview? {
  claim if result is some(interview) {
    viewer.job is some(:handler) and interview.approval is not none
  }

  interview = try stored.read(private_rows.read_as(stored.owner))
  if viewer.job is some(:handler) and interview.approval is not none { interview } else { none }
}

// Anyone else's interview gets 404, as if it didn't exist.
pub fn interview(state: State, viewer: Viewer, id: Str) -> Interview {
  error.found(read_interview(viewer, error.found(state.interviews.get(id))))
}

// To a claims handler, one that isn't approved gets 404 too.
pub fn approved_interview(state: State, viewer: Viewer, id: Str) -> Interview {
  viewer.check_job(:handler)
  error.found(read_approved(viewer, error.found(state.interviews.get(id))))
}

// The member is the only one who may speak in an interview, so its agent gets 403.
pub fn own_interview(state: State, viewer: Viewer, id: Str) -> Interview {
  stored = error.found(state.interviews.get(id))
  found = error.found(read_interview(viewer, stored))
  if viewer.id != stored.owner {
    fail error.forbidden("only the member can do that", code: "not_allowed")
  }

  found
}

// Changes an interview on behalf of its member.
pub fn change_own(
  edit state: State,
  viewer: Viewer,
  id: Str,
  change: fn(edit Interview) fails error.Error,
) {
  var changed = own_interview(state, viewer, id)
  check_not_approved(changed)
  change(edit changed)
  state.interviews.put(id, Private(viewer.id, changed))
}

// An agent can take back an interview that they opened by mistake, but not the member's answers.
pub fn discard(edit state: State, viewer: Viewer, id: Str) {
  stored = error.found(state.interviews.get(id))
  unwanted = error.found(read_interview(viewer, stored))
  check_not_approved(unwanted)
  if viewer.id != stored.owner and not unwanted.answers.is_empty() {
    fail error.forbidden("only the member can discard their answers", code: "not_allowed")
  }

  state.interviews.remove(id)
  state.references.remove(id)  // A correction has none of its own.
}

fn check_not_approved(interview: Interview) {
  if interview.approval is not none {
    fail error.conflict("the statement has been approved", code: "approved")
  }
}

// A statement's queries, oldest first. They're for whoever may read its first version.
pub fn queries(state: State, viewer: Viewer, first_id: Str) -> List<Query> {
  claim if succeeds {
    state.interviews.row(first_id) is some(stored)
      and (read_interview(viewer, stored) is not none or read_approved(viewer, stored) is not none)
  }

  first = error.found(state.interviews.get(first_id))
  _ = error.found(read_interview(viewer, first) else read_approved(viewer, first))
  member = private_rows.read_as(first.owner)
  state.queries.all()
    .under(first_id)
    .values()
    .map(stored => stored.read(member) else panic("a query's owner is its statement's member"))
}

// A handler's query belongs to the member, so that only they can change it.
pub fn add_query(edit state: State, viewer: Viewer, query: Query) {
  first_id = approved_interview(state, viewer, query.statement).first_id(query.statement)
  member = error.found(state.interviews.get(query.statement)).owner
  state.queries.insert((first_id, state.queries.count_under(first_id)), Private(member, query))
}

// Returns the query as it's saved. To anyone but its member, it gets 404.
pub fn close_query(edit state: State, viewer: Viewer, key: QueryKey, status: QueryStatus) -> Query {
  claim if succeeds {
    state.queries.differs_only_at(old state.queries, key)
      and is_closed_as((old state).queries.row(key), state.queries.row(key), viewer.id, status)
  }

  stored = error.found(state.queries.get(key))
  var query = copy error.found(stored.read(private_rows.read_as(viewer.id)))
  if query.status is not :open {
    fail error.conflict("the query has been closed", code: "closed")
  }

  query.status = status
  state.queries.put(key, Private(viewer.id, query))
  query
}

// A statement's current reference. It's none to anyone who may not read its first version.
pub fn read_reference(state: State, viewer: Viewer, first_id: Str) -> Reference? {
  claim if result is not none {
    state.interviews.row(first_id) is some(first)
      and (read_interview(viewer, first) is not none or read_approved(viewer, first) is not none)
  }

  stored = try state.references.get(first_id)
  first = try state.interviews.get(first_id)
  _ = try (read_interview(viewer, first) else read_approved(viewer, first))
  stored.read(private_rows.read_as(first.owner))
}

// Sets the reference of all of an interview's versions. Its member gets 403.
pub fn set_reference(edit state: State, viewer: Viewer, id: Str, reference: Reference) {
  first_id = interview(state, viewer, id).first_id(id)
  first = error.found(state.interviews.get(first_id))
  if not viewer.is_agent_of(error.found(read_interview(viewer, first))) {
    fail error.forbidden("only the interview's agent can do that", code: "not_allowed")
  }

  state.references.put(first_id, Private(first.owner, reference))
}
