// An interview's whole statement. That's the member's account from src/statement.stet, with the
// claim's reference before it and a correction's changes after it.
import ./fit { Fit }
import ./reference { heading, Reference }
import ./revision
import ./state { Interview }
import ./statement { Statement }

// Returns none until the interview has a statement. `fitting` is what fits its answers.
pub fn draft(interview: Interview, fitting: Fit, reference: Reference?) -> Statement? {
  spec plain = statement.draft(interview.opening.site, interview.answers, fitting)

  claim (result is none) == (plain is none)
  claim if interview.opening.corrects is none and reference is none { identical(result, plain) }
  claim if result is some(whole) {
    plain is some(drafted) and whole.lines == drafted.lines and whole.diagram == drafted.diagram
  }

  claim if interview.opening.corrects is none and result is some(whole) { whole.changes is none }
  claim if interview.opening.corrects is some(earlier) and result is some(whole) {
    whole.changes
      == revision.changes(statement.lines_in(earlier.approval.statement_json), whole.lines)
  }

  var whole = try statement.draft(interview.opening.site, interview.answers, fitting)
  if interview.opening.corrects is some(earlier) {
    found = revision.changes(statement.lines_in(earlier.approval.statement_json), whole.lines)
    whole.text.add("\n\n{revision.describe(earlier.approval, found)}")
    whole.changes = found
  }

  if reference is some(given) { whole.text = "{heading(given)}\n{whole.text}" }
  whole
}

// A reference puts its line before the text, and changes nothing else in the statement.
pub proof fn reference_only_adds_a_line(interview: Interview, fitting: Fit, reference: Reference) {
  claim if draft(interview, fitting, none) returns some(without) {
    if draft(interview, fitting, reference) returns headed {
      headed == Statement { ..without, text: "{heading(reference)}\n{without.text}" }
    }
  }
}
