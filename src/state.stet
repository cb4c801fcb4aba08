// The stored data. src/state_rules.stet has the rules that every change to it has to pass.
import server/private_rows { Private }
import server/saved_state { Tx }
import server/store
import ./answers { Answers }
import ./reference { Reference }
import ./site { Site }

part state_rules

// The role that the server library gives the club's administrator.
pub const admin_role = 1

// An agent opens interviews, and a claims handler reads approved statements.
pub type Job = agent | handler

// What the agent set up, which a correction takes over. `agent` is an account's id.
pub data Opening {
  member_name: Text,
  agent: Text,
  site: Site,
  at: Moment,
  corrects: Earlier? = none,
}

// The version that a correction corrects. With this copy of its approval, a correction's statement
// depends on no row but its own.
pub data Earlier { id: Text, first_id: Text, approval: Approval }

// The statement is kept as the JSON that the member was shown, so that a later release's wording or
// geometry can't alter it.
pub data Approval { statement_json: Text, at: Moment }

// Its row's owner is the member.
pub data Interview {
  opening: Opening,
  answers: Answers = Answers.new(),
  approval: Approval? = none,
}

// All the versions of a statement go by the id of the first. `id` is this interview's own.
pub fn Interview.first_id(self, id: Str) -> Text { @opening.corrects?.first_id else Text(id) }

// The saved statement of an interview that's known to be approved, such as any that a handler
// reads.
pub fn Interview.approved_json(self) -> Str {
  approval = @approval else panic("the interview isn't approved")
  approval.statement_json
}

// Whether this is an unapproved copy of an approved interview, which says that it corrects it.
pub fn Interview.is_new_correction_of(self, id: Str, corrected: Interview) -> Bool {
  approval = corrected.approval else return false
  earlier = Earlier { id, first_id: corrected.first_id(id), approval }
  @opening == Opening { ..corrected.opening, at: @opening.at, corrects: earlier }
    and @answers == corrected.answers
    and @approval is none
}

pub data InterviewIndexes {
  person: store.Index<Text>,      // each interview, under its member and under its agent
  approved: store.Index<Moment>,  // those that are approved, by when
  corrected: store.Index<Text>,   // each correction, under the version that it corrects
  superseded: store.Index<Text>,  // the same, but only once it's approved
}

pub InterviewIndexes is store.Indexes<Text, Private<Interview>> {
  fn add_keys(edit self, _id: Text, stored: Private<Interview>) {
    agent = stored.read_for_index(@person).opening.agent
    @person.add(stored.owner)
    if agent != stored.owner { @person.add(agent) }
    if stored.read_for_index(@approved).approval is some(approval) { @approved.add(approval.at) }
    if stored.read_for_index(@corrected).opening.corrects is some(earlier) {
      @corrected.add_unique(earlier.id)
      if stored.read_for_index(@superseded).approval is not none {
        @superseded.add_unique(earlier.id)
      }
    }
  }
}

pub type QueryStatus = open | replied(Text) | corrected

// A handler's query about a line. `statement` is the version that it was put on, and its row's
// owner is the member.
pub data Query {
  id: Text,
  statement: Text,
  question: Text,
  text: Text,
  status: QueryStatus = :open,
}

// The id of a statement's first version, and the number of queries that came before this one.
pub type QueryKey = (Text, Int)

// Whether a row was an open query of the member's, and has had just its status changed.
pub spec fn is_closed_as(
  was: Private<Query>?,
  now: Private<Query>?,
  member: Str,
  status: QueryStatus,
) -> Bool {
  was is some(old_row)
    and now is some(new_row)
    and old_row.read(private_rows.read_as(member)) is some(earlier)
    and new_row.read(private_rows.read_as(member)) is some(later)
    and earlier.status is :open
    and later == Query { ..earlier, status }
}

// Each of these keys begins with the id of the first version.
pub data QueryIndexes {
  id: store.Index<(Text, Text)>,    // each query, by its id
  open: store.Index<(Text, Text)>,  // those that are open, by their question
}

pub QueryIndexes is store.Indexes<QueryKey, Private<Query>> {
  fn add_keys(edit self, key: QueryKey, stored: Private<Query>) {
    @id.add_unique((key.0, stored.read_for_index(@id).id))
    Query { question, status, .. } = stored.read_for_index(@open)
    if status is :open { @open.add_unique((key.0, question)) }
  }
}

pub type State {
  pub staff: store.Table<Text, Job> = store.Table(),  // by account id
  pub interviews: store.Table<Text, Private<Interview>, store.InMemory, InterviewIndexes> =
    store.Table(),
  pub queries: store.Table<QueryKey, Private<Query>, store.InMemory, QueryIndexes> = store.Table(),

  // By the id of the first version. They're kept apart, since an approved interview never changes.
  pub references: store.Table<Text, Private<Reference>> = store.Table(),
}

pub State is store.Tables

// The id of a version's approved correction. It's looked up, since an approved row never changes.
pub fn State.superseded_by(self, id: Str) -> Text? {
  // A handler is shown this, so it never names a correction that's still open.
  claim if result is some(later) {
    @interviews.row(later) is some(stored)
      and stored.read(private_rows.read_as(stored.owner)) is some(correction)
      and correction.approval is not none
      and correction.opening.corrects?.id == Text(id)
  }

  @interviews.find(it => it.superseded, id).map(found => found.0)
}

pub fn State.open_query(self, first_id: Str, question: Str) -> QueryKey? {
  @queries.find(it => it.open, (first_id, question)).map(found => found.0)
}

pub fn State.count_open_queries(self, first_id: Str) -> Int {
  @queries.all_by(it => it.open).under(first_id).count()
}

pub const database = saved_state.Database<State>.new()
