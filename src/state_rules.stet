// The rules that every change to the stored data has to pass. `rules` lists them, and each has a
// function below, which says whether a change keeps it. src/state.tests breaks each on purpose.
part of state

pub State is saved_state.Stored {
  keeps_members = true

  fn rules(before: State, after: State, edit tx: Tx) {
    // A new table won't compile until it's listed here.
    State { staff: _, interviews: _, queries: _, references: _ } = after

    (user_id, role) = (tx.user_id, tx.role)
    tx.guard_rule("only the administrator gives out jobs", jobs_given_by_admin(before, after, role))

    // The rest are proved for every route, as well as checked. Keep each one's `proved require`
    // here. In a shared helper, `stet prove` couldn't say which rule was broken, and `stet review`
    // wouldn't notice that one was removed.
    kept_opening = tx.keeps_rule(
      "an agent opens a first interview, with no answers in it",
      interview_opened_by_agent(before, after, user_id),
    )
    proved require kept_opening

    kept_correction = tx.keeps_rule(
      "a member opens a correction, as a copy of what they approved",
      correction_opened_by_member(before, after, user_id),
    )
    proved require kept_correction

    kept_changes = tx.keeps_rule(
      "only the member changes an interview, and never its opening",
      interview_changed_by_member(before, after, user_id),
    )
    proved require kept_changes

    kept_answers = tx.keeps_rule(
      "only the member discards their answers",
      answers_discarded_by_member(before, after, user_id),
    )
    proved require kept_answers

    kept_approval = tx.keeps_rule(
      "an approved interview is never changed or removed",
      approved_interview_is_final(before, after),
    )
    proved require kept_approval

    kept_new_query = tx.keeps_rule(
      "a handler puts an open query on an approved statement",
      query_added_by_handler(before, after, user_id),
    )
    proved require kept_new_query

    kept_closing = tx.keeps_rule(
      "a query only changes when its member closes it",
      query_closed_by_member(before, after, user_id),
    )
    proved require kept_closing

    kept_reference = tx.keeps_rule(
      "only an interview's agent sets its reference",
      reference_set_by_agent(before, after, user_id),
    )
    proved require kept_reference

    kept_removal = tx.keeps_rule(
      "a reference is removed just when its interview is",
      reference_removed_with_interview(before, after),
    )
    proved require kept_removal
  }
}

fn jobs_given_by_admin(before: State, after: State, role: Int) -> Bool {
  after.staff.all_changes(before.staff, (_, _, _) => role >= admin_role)
}

fn interview_opened_by_agent(before: State, after: State, user_id: Str) -> Bool {
  after.interviews.all_changes(before.interviews, (_, was, now) => {
    (none, some(added)) = (was, now) else return true
    interview = contents(added) else return false
    interview.opening.corrects is not none
      or (before.staff.get(user_id) is some(:agent)
        and interview.opening.agent == user_id
        and interview.answers.is_empty()
        and interview.approval is none)
  })
}

fn correction_opened_by_member(before: State, after: State, user_id: Str) -> Bool {
  after.interviews.all_changes(before.interviews, (_, was, now) => {
    (none, some(added)) = (was, now) else return true
    correction = contents(added) else return false
    earlier = correction.opening.corrects else return true
    added.owner == user_id
      and before.interviews.get(earlier.id) is some(row)
      and owned_by(user_id, row) is some(corrected)
      and correction.is_new_correction_of(earlier.id, corrected)
  })
}

fn interview_changed_by_member(before: State, after: State, user_id: Str) -> Bool {
  after.interviews.all_changes(before.interviews, (_, was, now) => {
    (some(old_row), some(new_row)) = (was, now) else return true
    old_row == new_row
      or (owned_by(user_id, old_row) is some(earlier)
        and owned_by(user_id, new_row) is some(later)
        and earlier.opening == later.opening)
  })
}

fn answers_discarded_by_member(before: State, after: State, user_id: Str) -> Bool {
  after.interviews.all_old_rows(before.interviews, row => {
    row.owner == user_id or (contents(row) is some(interview) and interview.answers.is_empty())
  })
}

fn approved_interview_is_final(before: State, after: State) -> Bool {
  after.interviews.all_old_rows(before.interviews, row => {
    contents(row) is some(interview) and interview.approval is none
  })
}

fn query_added_by_handler(before: State, after: State, user_id: Str) -> Bool {
  after.queries.all_changes(before.queries, (key, was, now) => {
    (none, some(added)) = (was, now) else return true
    before.staff.get(user_id) is some(:handler)
      and contents(added) is some(query)
      and query.status is :open
      and before.interviews.get(query.statement) is some(row)
      and owned_by(added.owner, row) is some(queried)
      and queried.approval is not none
      and queried.first_id(query.statement) == key.0
  })
}

fn query_closed_by_member(before: State, after: State, user_id: Str) -> Bool {
  after.queries.all_changes(before.queries, (_, was, now) => {
    old_row = was else return true
    new_row = now else return false
    old_row == new_row
      or (owned_by(user_id, old_row) is some(earlier)
        and owned_by(user_id, new_row) is some(later)
        and earlier == Query { ..later, status: :open })
  })
}

fn reference_set_by_agent(before: State, after: State, user_id: Str) -> Bool {
  after.references.all_changes(before.references, (first_id, _, now) => {
    set = now else return true
    before.staff.get(user_id) is some(:agent)
      and before.interviews.get(first_id) is some(row)
      and owned_by(set.owner, row) is some(first)
      and first.opening.agent == user_id
  })
}

fn reference_removed_with_interview(before: State, after: State) -> Bool {
  leaves_no_interview = after.references.all_changes(before.references, (id, _, now) => {
    now is not none or not after.interviews.has(id)
  })

  leaves_no_reference = after.interviews.all_changes(before.interviews, (id, _, now) => {
    now is not none or not after.references.has(id)
  })

  leaves_no_interview and leaves_no_reference
}

// A row's contents, if it belongs to this member.
fn owned_by<T>(member: Str, stored: Private<T>) -> read T? {
  stored.read(private_rows.read_as(member))
}

// A row's contents, whoever it belongs to.
fn contents<T>(stored: Private<T>) -> read T? { owned_by(stored.owner, stored) }
