// Proves that an outsider who asks for an interview by its id gets just what they'd get if it
// didn't exist. Nothing calls this code. The lists walk an index, so main.tests tests those.
import error
import server/private_rows { Private }
import ./access { Viewer }
import ./reference { Reference }
import ./state { Interview, Query, State }

// The ways in src/access.stet to reach one interview. Add a case for each new one.
pub type Lookup =
  | read_interview
  | read_statement
  | read_own
  | change
  | discard
  | read_queries
  | query(Query)
  | read_reference
  | set_reference(Reference)

type Outcome =
  | found(Interview)
  | found_queries(List<Query>)
  | found_reference(Reference?)
  | done
  | refused(error.Error)

fn outcome_of(edit state: State, viewer: Viewer, lookup: Lookup, id: Str) -> Outcome {
  {
    match lookup {
      :read_interview => return :found(access.interview(state, viewer, id))
      :read_statement => return :found(access.approved_interview(state, viewer, id))
      :read_own => return :found(access.own_interview(state, viewer, id))
      :change => access.change_own(edit state, viewer, id, _ => {})
      :discard => access.discard(edit state, viewer, id)
      :read_queries => return :found_queries(access.queries(state, viewer, id))
      :query(query) => access.add_query(edit state, viewer, query)
      :read_reference => return :found_reference(access.read_reference(state, viewer, id))
      :set_reference(reference) => access.set_reference(edit state, viewer, id, reference)
    }
  } catch refusal {
    return :refused(refusal)
  }

  :done
}

// `fails nothing` makes sure that refusals are caught and compared too.
pub fn hidden_interview_changes_no_reply(
  edit state: State,
  viewer: Viewer,
  lookup: Lookup,
  asked_id: Str,
  secret_id: Str,
  member: Str,
  secret: Interview,
) -> ProofOnly<Bool> fails nothing {
  claim result

  // This doesn't ask src/access.stet, or a mistake there would change the rule along with the code.
  is_its_agent = viewer.job is some(:agent) and viewer.id == secret.opening.agent
  is_for_handler = viewer.job is some(:handler) and secret.approval is not none
  if viewer.id == member or is_its_agent or is_for_handler { return proof_only(true) }

  var without = copy state

  // allow(lost-edit): This is the world in which the interview was never opened.
  without.interviews.remove(secret_id)
  without.references.remove(secret_id)
  state.interviews.put(secret_id, Private(member, secret))
  expected = outcome_of(edit without, viewer, lookup, asked_id)
  actual = outcome_of(edit state, viewer, lookup, asked_id)
  proof_only(identical(actual, expected))
}
