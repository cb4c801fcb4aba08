// These tests break each rule in `State.rules` on purpose. The routes never do, so nothing else
// would notice if a rule were weakened or removed.
import ./examples { crossroads }
import ./facts { Question }

fn is_allowed(before: State, user_id: Str, make_edit: fn(edit State), role: Int = 0) -> Bool {
  var after = copy before, tx = saved_state.fake_tx(user_id, Moment.epoch(), role)
  make_edit(edit after)
  saved_state.run_rules(before, after, edit tx)
  tx.broken_rule is none
}

test "only the administrator gives out jobs" {
  expect is_allowed(State {}, "boss", state => state.staff.put("ann", :handler), admin_role)
  expect not is_allowed(State {}, "ann", state => state.staff.put("ann", :handler))
}

const touched = Question { vehicle: :member, topic: :touched }

fn blank() -> Interview {
  site = Site { junction: crossroads }
  Interview { opening: Opening { member_name: "ann", agent: "al", site, at: Moment.epoch() } }
}

fn answered() -> Interview {
  var interview = blank()
  interview.answers.set(touched, :said(:zone(:left)))
  interview
}

// Al and Amy are agents, Hal is a handler, and the interview is Ann's.
fn club(interview: Interview? = none) -> State {
  var state = State {}
  for agent in ["al", "amy"] { state.staff.put(agent, :agent) }
  state.staff.put("hal", :handler)
  if interview is some(it) { save(edit state, it) }
  state
}

fn save(edit state: State, interview: Interview) {
  state.interviews.put("1", Private("ann", interview))
}

test "an agent opens a first interview, with no answers in it" {
  expect is_allowed(club(), "al", state => save(edit state, blank()))
  expect not is_allowed(club(), "al", state => save(edit state, answered()))
  expect not is_allowed(club(), "amy", state => save(edit state, blank()))
  expect not is_allowed(State {}, "al", state => save(edit state, blank()))
}

test "only the member changes an interview, and never its opening" {
  expect is_allowed(club(blank()), "ann", state => save(edit state, answered()))
  expect not is_allowed(club(blank()), "al", state => save(edit state, answered()))
  expect not is_allowed(club(answered()), "al", state => save(edit state, blank()))
  expect not is_allowed(
    club(blank()),
    each("ann", "bo"),
    state => state.interviews.put("1", Private("bo", blank())),
  )

  var rotated = blank()
  rotated.opening.site.rotation = 90
  expect not is_allowed(club(blank()), each("ann", "al"), state => save(edit state, rotated))
}

fn approved(take interview: Interview) -> Interview {
  Interview { ..interview, approval: Approval { statement_json: "[]", at: Moment.epoch() } }
}

test "only the member approves" {
  expect is_allowed(club(answered()), "ann", state => save(edit state, approved(answered())))
  expect not is_allowed(club(answered()), "al", state => save(edit state, approved(answered())))
  expect not is_allowed(club(), "al", state => save(edit state, approved(blank())))
}

test "an approved interview is never changed or removed" {
  before = club(approved(answered()))
  expect not is_allowed(before, "ann", state => save(edit state, answered()))
  expect not is_allowed(before, "ann", state => save(edit state, approved(blank())))
  expect not is_allowed(before, "ann", state => state.interviews.remove("1"))
}

test "only the member discards their answers" {
  expect is_allowed(club(answered()), "ann", state => state.interviews.remove("1"))
  expect is_allowed(club(blank()), "al", state => state.interviews.remove("1"))
  expect not is_allowed(club(answered()), "al", state => state.interviews.remove("1"))
}

fn correction() -> Interview {
  var interview = answered()
  approval = approved(answered()).approval else panic("it was just approved")
  interview.opening.corrects = Earlier { id: "1", first_id: "1", approval }
  interview
}

fn can_open(before: State, user_id: Str, owner: Str, interview: Interview) -> Bool {
  is_allowed(before, user_id, state => state.interviews.put("2", Private(owner, interview)))
}

test "a member opens a correction, as a copy of what they approved" {
  before = club(approved(answered()))
  expect can_open(before, "ann", "ann", correction())
  expect not can_open(before, each("al", "bo"), each("ann", "bo"), correction())
  expect not can_open(before, "ann", "bo", correction())
  expect not can_open(each(club(), club(answered())), "ann", "ann", correction())
}

test "a correction begins with nothing altered, and isn't approved" {
  var altered = correction()
  match each(0..6) {
    0 => altered.answers.withdraw(touched)
    1 => altered.opening.site.rotation = 90
    2 => altered.opening.agent = "amy"
    3 => if edit altered.opening.corrects is some(earlier) { earlier.approval.statement_json = "0" }
    4 => if edit altered.opening.corrects is some(earlier) { earlier.first_id = "0" }
    else => altered = approved(altered)
  }

  expect not can_open(club(approved(answered())), "ann", "ann", altered)
}

const query = Query { id: "q", statement: "1", question: "member.touched", text: "Which side?" }

fn save_query(edit state: State, saved: Query, owner: Str = "ann", first_id: Str = "1") {
  state.queries.put((first_id, 0), Private(owner, saved))
}

test "a handler puts an open query on an approved statement" {
  before = club(approved(answered()))
  expect is_allowed(before, "hal", state => save_query(edit state, query))
  expect not is_allowed(before, each("ann", "al"), state => save_query(edit state, query))
  expect not is_allowed(club(answered()), "hal", state => save_query(edit state, query))
  expect not is_allowed(before, "hal", state => save_query(edit state, query, owner: "hal"))
  expect not is_allowed(before, "hal", state => save_query(edit state, query, first_id: "2"))

  replied = Query { ..query, status: :replied("The left.") }
  expect not is_allowed(before, "hal", state => save_query(edit state, replied))
}

test "a query only changes when its member closes it" {
  var before = club(approved(answered()))
  save_query(edit before, query)
  closed = Query { ..query, status: each(QueryStatus.replied("The left."), :corrected) }
  expect is_allowed(before, "ann", state => save_query(edit state, closed))
  for user in ["hal", "al", "bo"] {
    expect not is_allowed(before, user, state => save_query(edit state, closed))
    expect not is_allowed(before, user, state => save_query(edit state, closed, owner: user))
  }

  reworded = Query { ..closed, text: "Thank you." }
  expect not is_allowed(before, "ann", state => save_query(edit state, reworded))
  expect not is_allowed(before, each("ann", "hal"), state => state.queries.remove(("1", 0)))

  save_query(edit before, closed)
  for later in [query, Query { ..query, status: :replied("The right.") }] {
    expect not is_allowed(before, "ann", state => save_query(edit state, later))
  }
}

fn save_reference(edit state: State, reference: Reference, owner: Str = "ann") {
  state.references.put("1", Private(owner, reference))
}

test "only an interview's agent sets its reference" {
  var before = club(each(blank(), approved(answered())))
  if each(false, true) { save_reference(edit before, "MC-1") }
  expect is_allowed(before, "al", state => save_reference(edit state, "MC-2"))
  for user in ["ann", "amy", "hal", "bo"] {
    expect not is_allowed(before, user, state => save_reference(edit state, "MC-2"))
  }

  expect not is_allowed(before, "al", state => save_reference(edit state, "MC-2", owner: "al"))
  expect not is_allowed(club(), "al", state => save_reference(edit state, "MC-2"))
  before.staff.put("al", :handler)
  expect not is_allowed(before, "al", state => save_reference(edit state, "MC-2"))
}

test "a reference is removed just when its interview is" {
  var before = club(blank())
  save_reference(edit before, "MC-1")
  user = each("ann", "al")
  expect not is_allowed(before, user, state => state.references.remove("1"))
  expect not is_allowed(before, user, state => state.interviews.remove("1"))
  expect is_allowed(before, user, state => {
    state.interviews.remove("1")
    state.references.remove("1")
  })
}
