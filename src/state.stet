// The stored data, and the rules that every change to it has to pass.
import server/private_rows { Private }
import server/saved_state { Tx }
import server/store
import ./answers { Answers }
import ./reference { Reference }
import ./site { Site }

// The role that the server library gives the club's administrator.
pub const admin_role = 1

// An agent opens interviews, and a claims handler reads approved statements.
pub type Job = agent | handler

// What the agent set up, which a correction takes over. `agent` is an account's id.
pub data Opening {
  member_name: Text,
  agent: Text,
  site: Site,
  at: Moment,
  corrects: Earlier? = none,
}

// The version that a correction corrects. With this copy of its approval, a correction's statement
// depends on no row but its own.
pub data Earlier { id: Text, first_id: Text, approval: Approval }

// The statement is kept as the JSON that the member was shown, so that a later release's wording or
// geometry can't alter it.
pub data Approval { statement_json: Text, at: Moment }

// Its row's owner is the member.
pub data Interview {
  opening: Opening,
  answers: Answers = Answers.new(),
  approval: Approval? = none,
}

// All the versions of a statement go by the id of the first. `id` is this interview's own.
pub fn Interview.first_id(self, id: Str) -> Text { @opening.corrects?.first_id else Text(id) }

// Whether this is an unapproved copy of an approved interview, which says that it corrects it.
pub fn Interview.is_new_correction_of(self, id: Str, corrected: Interview) -> Bool {
  approval = corrected.approval else return false
  earlier = Earlier { id, first_id: corrected.first_id(id), approval }
  @opening == Opening { ..corrected.opening, at: @opening.at, corrects: earlier }
    and @answers == corrected.answers
    and @approval is none
}

pub data InterviewIndexes {
  person: store.Index<Text>,      // each interview, under its member and under its agent
  approved: store.Index<Moment>,  // those that are approved, by when
  corrected: store.Index<Text>,   // each correction, under the version that it corrects
  superseded: store.Index<Text>,  // the same, but only once it's approved
}

pub InterviewIndexes is store.Indexes<Text, Private<Interview>> {
  fn add_keys(edit self, _id: Text, stored: Private<Interview>) {
    agent = stored.read_for_index(@person).opening.agent
    @person.add(stored.owner)
    if agent != stored.owner { @person.add(agent) }
    if stored.read_for_index(@approved).approval is some(approval) { @approved.add(approval.at) }
    if stored.read_for_index(@corrected).opening.corrects is some(earlier) {
      @corrected.add_unique(earlier.id)
      if stored.read_for_index(@superseded).approval is not none {
        @superseded.add_unique(earlier.id)
      }
    }
  }
}

pub type QueryStatus = open | replied(Text) | corrected

// A handler's query about a line. `statement` is the version that it was put on, and its row's
// owner is the member.
pub data Query {
  id: Text,
  statement: Text,
  question: Text,
  text: Text,
  status: QueryStatus = :open,
}

// The id of a statement's first version, and the number of queries that came before this one.
pub type QueryKey = (Text, Int)

// Whether a row was an open query of the member's, and has had just its status changed.
pub spec fn is_closed_as(
  was: Private<Query>?,
  now: Private<Query>?,
  member: Str,
  status: QueryStatus,
) -> Bool {
  was is some(old_row)
    and now is some(new_row)
    and old_row.read(private_rows.read_as(member)) is some(earlier)
    and new_row.read(private_rows.read_as(member)) is some(later)
    and earlier.status is :open
    and later == Query { ..earlier, status }
}

// Each of these keys begins with the id of the first version.
pub data QueryIndexes {
  id: store.Index<(Text, Text)>,    // each query, by its id
  open: store.Index<(Text, Text)>,  // those that are open, by their question
}

pub QueryIndexes is store.Indexes<QueryKey, Private<Query>> {
  fn add_keys(edit self, key: QueryKey, stored: Private<Query>) {
    @id.add_unique((key.0, stored.read_for_index(@id).id))
    Query { question, status, .. } = stored.read_for_index(@open)
    if status is :open { @open.add_unique((key.0, question)) }
  }
}

pub type State {
  pub staff: store.Table<Text, Job> = store.Table(),  // by account id
  pub interviews: store.Table<Text, Private<Interview>, store.InMemory, InterviewIndexes> =
    store.Table(),
  pub queries: store.Table<QueryKey, Private<Query>, store.InMemory, QueryIndexes> = store.Table(),

  // By the id of the first version. They're kept apart, since an approved interview never changes.
  pub references: store.Table<Text, Private<Reference>> = store.Table(),
}

pub State is store.Tables

// The id of a version's approved correction. It's looked up, since an approved row never changes.
pub fn State.superseded_by(self, id: Str) -> Text? {
  // A handler is shown this, so it never names a correction that's still open.
  claim if result is some(later) {
    @interviews.row(later) is some(stored)
      and stored.read(private_rows.read_as(stored.owner)) is some(correction)
      and correction.approval is not none
      and correction.opening.corrects?.id == Text(id)
  }

  @interviews.find(it => it.superseded, id).map(found => found.0)
}

pub fn State.open_query(self, first_id: Str, question: Str) -> QueryKey? {
  @queries.find(it => it.open, (first_id, question)).map(found => found.0)
}

pub fn State.count_open_queries(self, first_id: Str) -> Int {
  @queries.all_by(it => it.open).under(first_id).count()
}

pub const database = saved_state.Database<State>.new()

pub State is saved_state.Stored {
  keeps_members = true

  fn rules(before: State, after: State, edit tx: Tx) {
    // A new table won't compile until it's listed here.
    State { staff, interviews, queries, references } = after

    by_admin = staff.all_changes(before.staff, (_, _, _) => tx.role >= admin_role)
    tx.guard_rule("only the administrator gives out jobs", by_admin)

    opened_by_agent = interviews.all_changes(before.interviews, (_, was, now) => {
      (none, some(stored)) = (was, now) else return true
      interview = stored.read(private_rows.read_as(stored.owner)) else return false
      interview.opening.corrects is not none
        or (before.staff.get(tx.user_id) is some(:agent)
          and interview.opening.agent == tx.user_id
          and interview.answers.is_empty()
          and interview.approval is none)
    })

    kept_opened_by_agent =
      tx.keeps_rule("an agent opens a first interview, with no answers in it", opened_by_agent)
    proved require kept_opened_by_agent

    corrected_by_member = interviews.all_changes(before.interviews, (_, was, now) => {
      (none, some(stored)) = (was, now) else return true
      correction = stored.read(private_rows.read_as(stored.owner)) else return false
      earlier = correction.opening.corrects else return true
      stored.owner == tx.user_id
        and before.interviews.get(earlier.id) is some(row)
        and row.read(private_rows.read_as(tx.user_id)) is some(corrected)
        and correction.is_new_correction_of(earlier.id, corrected)
    })

    kept_corrected_by_member = tx.keeps_rule(
      "a member opens a correction, as a copy of what they approved",
      corrected_by_member,
    )
    proved require kept_corrected_by_member

    edited_by_member = interviews.all_changes(before.interviews, (_, was, now) => {
      (some(old_row), some(new_row)) = (was, now) else return true
      member = private_rows.read_as(tx.user_id)
      old_row == new_row
        or (old_row.read(member) is some(earlier)
          and new_row.read(member) is some(later)
          and earlier.opening == later.opening)
    })

    kept_edited_by_member =
      tx.keeps_rule("only the member changes an interview, and never its opening", edited_by_member)
    proved require kept_edited_by_member

    discarded_by_member = interviews.all_old_rows(before.interviews, stored => {
      stored.owner == tx.user_id
        or (stored.read(private_rows.read_as(stored.owner)) is some(interview)
          and interview.answers.is_empty())
    })

    kept_discarded_by_member =
      tx.keeps_rule("only the member discards their answers", discarded_by_member)
    proved require kept_discarded_by_member

    approved_is_final = interviews.all_old_rows(before.interviews, stored => {
      stored.read(private_rows.read_as(stored.owner)) is some(interview)
        and interview.approval is none
    })

    kept_approved_is_final =
      tx.keeps_rule("an approved interview is never changed or removed", approved_is_final)
    proved require kept_approved_is_final

    queried_by_handler = queries.all_changes(before.queries, (key, was, now) => {
      (none, some(stored)) = (was, now) else return true
      member = private_rows.read_as(stored.owner)
      before.staff.get(tx.user_id) is some(:handler)
        and stored.read(member) is some(query)
        and query.status is :open
        and before.interviews.get(query.statement) is some(row)
        and row.read(member) is some(queried)
        and queried.approval is not none
        and queried.first_id(query.statement) == key.0
    })

    kept_queried_by_handler =
      tx.keeps_rule("a handler puts an open query on an approved statement", queried_by_handler)
    proved require kept_queried_by_handler

    closed_by_member = queries.all_changes(before.queries, (_, was, now) => {
      old_row = was else return true
      member = private_rows.read_as(tx.user_id)
      now is some(new_row)
        and (old_row == new_row
          or (old_row.read(member) is some(earlier)
            and new_row.read(member) is some(later)
            and earlier == Query { ..later, status: :open }))
    })

    kept_closed_by_member =
      tx.keeps_rule("a query only changes when its member closes it", closed_by_member)
    proved require kept_closed_by_member

    set_by_agent = references.all_changes(before.references, (first_id, _, now) => {
      stored = now else return true
      before.staff.get(tx.user_id) is some(:agent)
        and before.interviews.get(first_id) is some(row)
        and row.read(private_rows.read_as(stored.owner)) is some(first)
        and first.opening.agent == tx.user_id
    })

    kept_set_by_agent = tx.keeps_rule("only an interview's agent sets its reference", set_by_agent)
    proved require kept_set_by_agent

    removed_together = references.all_changes(
      before.references,
      (id, _, now) => now is not none or not interviews.has(id),
    )
      and interviews.all_changes(
        before.interviews,
        (id, _, now) => now is not none or not references.has(id),
      )

    kept_removed_together =
      tx.keeps_rule("a reference is removed just when its interview is", removed_together)
    proved require kept_removed_together
  }
}
