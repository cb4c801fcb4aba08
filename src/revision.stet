// What's added to the member's account: the claim's reference, and how a correction differs from
// the version that it corrects.
import time
import ./fit { Fit }
import ./reference { heading, Reference }
import ./state { Approval, Interview }
import ./statement { Change, Line, Statement }

// An interview's whole statement, once it has one. `fitting` is what fits its answers.
pub fn draft(interview: Interview, fitting: Fit, reference: Reference?) -> Statement? {
  spec plain = statement.draft(interview.opening.site, interview.answers, fitting)

  claim (result is none) == (plain is none)
  claim if interview.opening.corrects is none and reference is none { identical(result, plain) }
  claim if result is some(whole) {
    plain is some(drafted) and whole.lines == drafted.lines and whole.diagram == drafted.diagram
  }

  claim if interview.opening.corrects is none and result is some(whole) { whole.changes is none }
  claim if interview.opening.corrects is some(earlier) and result is some(whole) {
    whole.changes == changes(statement.lines_in(earlier.approval.statement_json), whole.lines)
  }

  var whole = try statement.draft(interview.opening.site, interview.answers, fitting)
  if interview.opening.corrects is some(earlier) {
    found = changes(statement.lines_in(earlier.approval.statement_json), whole.lines)
    whole.text.add("\n\n{describe(earlier.approval, found)}")
    whole.changes = found
  }

  if reference is some(given) { whole.text = "{heading(given)}\n{whole.text}" }
  whole
}

// A reference puts its line before the text, and changes nothing else in the statement.
pub proof fn reference_only_adds_a_line(interview: Interview, fitting: Fit, reference: Reference) {
  claim if draft(interview, fitting, none) returns some(without) {
    if draft(interview, fitting, reference) returns headed {
      headed == Statement { ..without, text: "{heading(reference)}\n{without.text}" }
    }
  }
}

// Two lines about one question say the same, whatever their words.
spec fn agree(before: Line, after: Line) -> Bool {
  match (before.basis, after.basis) {
    (:stated, :stated) | (:inferred, :inferred) => before.values == after.values
    (:unknown, :unknown) => true
    else => false
  }
}

fn changes(earlier: [Line], lines: [Line]) -> List<Change> {
  // No line is shown as changed unless it is, and both of its versions are whole.
  claim every change in result {
    earlier.has(change.before)
      and lines.has(change.after)
      and change.before.question == change.question
      and change.after.question == change.question
      and not agree(change.before, change.after)
  }

  // Every line that isn't shown says what the member approved before.
  claim every after in lines {
    result.any(change => change.after == after)
      or earlier.any(before => before.question == after.question and agree(before, after))
  }

  lines.filter_map(after => {
    before = earlier.first_where(line => line.question == after.question)
      else panic("every version has a line for each of the layout's questions")
    has_changed =
      before.basis != after.basis or (after.basis is not :unknown and before.values != after.values)
    if has_changed { Change { question: after.question, before, after } } else { none }
  })
}

fn describe(earlier: Approval, found: [Change]) -> Text {
  var text =
    "This corrects the statement that the member approved on {time.date(earlier.at)} (UTC)."
  text.add(if found.is_empty() { " No line has changed." } else { " These lines have changed." })
  for change in found {
    text.add("\nEarlier: {change.before.text}\nNow: {change.after.text}")
  }

  text
}
