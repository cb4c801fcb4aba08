// How a correction differs from the version that it corrects.
import time
import ./state { Approval }
import ./statement { Change, Line }

// Two lines about one question say the same, whatever their words.
spec fn agree(before: Line, after: Line) -> Bool {
  match (before.basis, after.basis) {
    (:stated, :stated) | (:inferred, :inferred) => before.values == after.values
    (:unknown, :unknown) => true
    else => false
  }
}

pub fn changes(earlier: [Line], lines: [Line]) -> List<Change> {
  // No line is shown as changed unless it is, and both of its versions are whole.
  claim every change in result {
    earlier.has(change.before)
      and lines.has(change.after)
      and change.before.question == change.question
      and change.after.question == change.question
      and not agree(change.before, change.after)
  }

  // Every line that isn't shown says what the member approved before.
  claim every after in lines {
    result.any(change => change.after == after)
      or earlier.any(before => before.question == after.question and agree(before, after))
  }

  lines.filter_map(after => {
    before = earlier.first_where(line => line.question == after.question)
      else panic("every version has a line for each of the layout's questions")
    has_changed =
      before.basis != after.basis or (after.basis is not :unknown and before.values != after.values)
    if has_changed { Change { question: after.question, before, after } } else { none }
  })
}

// The paragraph that ends a correction's text.
pub fn describe(earlier: Approval, found: [Change]) -> Text {
  var text =
    "This corrects the statement that the member approved on {time.date(earlier.at)} (UTC)."
  text.add(if found.is_empty() { " No line has changed." } else { " These lines have changed." })
  for change in found {
    text.add("\nEarlier: {change.before.text}\nNow: {change.after.text}")
  }

  text
}
