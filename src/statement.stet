// The plain statement that the member approves and a claims handler reads.
import json { Json }
import ./answers { Answers }
import ./diagram { Diagram }
import ./facts { Fact, Question, Vehicle }
import ./fit { Fit }
import ./inquiry { Finding }
import ./site { Site }
import ./sketch_rules
import ./wording

pub type Basis = stated | inferred | unknown

// `values` has the stated or inferred answer's id, or those that still fit if it's unknown.
pub data Line { question: Text, basis: Basis, values: List<Text>, text: Text }

pub data Change { question: Text, before: Line, after: Line }

// `text` is the whole statement, and `lines` has its sentences about the vehicles one by one. Only
// a correction has `changes`, which src/drafting.stet adds.
pub data Statement {
  text: Text,
  lines: List<Line>,
  diagram: Diagram,
  changes: List<Change>? = none,
}

pub Statement is Json

// Approved statements are read back as this, so it has to suit what every release has written.
data ApprovedLines is Json { lines: List<Line> }

pub fn lines_in(statement_json: Str) -> List<Line> {
  (json.try_decode<ApprovedLines>(statement_json) else panic("every statement has lines")).lines
}

const inference_mark = "[Inferred]"

// Returns none until the answers fit together and no question is left. `fitting` is what fits them.
pub fn draft(site: Site, answers: Answers, fitting: Fit) -> Statement? {
  claim (result is none)
    == (fitting.is_empty() or inquiry.next_question(fitting, answers) is not none)

  // It has the finding about each question, and no other line.
  claim if result is some(drafted) {
    every question in inquiry.questions(site.junction) {
      drafted.lines.has(line(site, question, inquiry.finding(fitting, answers, question)))
    }
  }

  claim if result is some(drafted) {
    every shown in drafted.lines {
      any question in inquiry.questions(site.junction) {
        shown == line(site, question, inquiry.finding(fitting, answers, question))
      }
    }
  }

  // No vehicle is put on the oncoming side behind the member's back.
  claim if result is not none {
    every question: Question {
      if question.topic is :lane | :next_lane
          and inquiry.finding(fitting, answers, question) is :inferred(:lane(:oncoming_side)) {
        answers.get(question) is some(:unsure)
          or inquiry.has_said_oncoming(answers, question.vehicle)
      }
    }
  }

  if fitting.is_empty() or inquiry.next_question(fitting, answers) is not none { return none }

  picture = diagram.diagram(site, fitting)
  var lines = List<Line>(), paragraphs: List<Text> = [introduction(site, fitting)]
  for vehicle in Vehicle.all {
    about_vehicle = inquiry.questions(site.junction)
      .filter(question => question.vehicle == vehicle)
      .map(question => line(site, question, inquiry.finding(fitting, answers, question)))
    paragraphs.push(about_vehicle.map(it => it.text).join("\n"))
    lines.append(about_vehicle)
  }

  paragraphs.push(diagram_note(site, picture, fitting))
  Statement { text: paragraphs.join("\n\n"), lines, diagram: picture }
}

fn line(site: Site, question: Question, finding: Finding) -> Line {
  claim (result.basis is :stated) == (finding is :stated(_))
  claim (result.basis is :inferred) == (finding is :inferred(_))
  claim if finding is :inferred(_) { result.text.starts_with("[Inferred]") }

  id = wording.question_id(question)
  match finding {
    :stated(value) => {
      text = wording.sentence(site, :statement, Fact { question, value })
      Line { question: id, basis: :stated, values: [wording.value_id(site, value)], text }
    }
    :inferred(value) => {
      text = "{inference_mark} {wording.sentence(site, :statement, Fact { question, value })}"
      Line { question: id, basis: :inferred, values: [wording.value_id(site, value)], text }
    }
    :unknown(possible) => {
      values = possible.map(value => wording.value_id(site, value))
      Line {
        question: id,
        basis: :unknown,
        values,
        text: "It isn't known {wording.subject(question)}.",
      }
    }
  }
}

fn introduction(site: Site, fitting: Fit) -> Text {
  junction = site.junction
  var text = """
    The club's agent recorded the place as {junction.layout.description}, where traffic drives on the {junction.drives_on.name}.
    This is the member's account of movements and contact. It makes no finding about responsibility.
    Left and right are as seen from the driving seat of the vehicle that's named.
    A sentence marked {inference_mark} wasn't said by the member. It's the only possibility that fits their answers, among the lane movements of this layout.
    {wording.about_lanes}
    """

  if Vehicle.all.any(vehicle => was_reversing(fitting, vehicle)) {
    text.add("\n{wording.about_reversing}")
  }

  if not site.road_names.is_empty() { text.add("\nRoads' names in quotes are the agent's words.") }
  text
}

// This covers both what's stated and what's inferred.
fn was_reversing(fitting: Fit, vehicle: Vehicle) -> Bool {
  fitting.parts(vehicle).all(part => part.body.motion is :reversing)
}

fn diagram_note(site: Site, picture: Diagram, fitting: Fit) -> Text {
  if picture.sketch is not none {
    return "The diagram is inferred too. It shows one position that fits the answers, isn't measured, and settles nothing that isn't known above."
  }

  "The diagram shows only the roads, since {sketch_rules.why_none(site.junction, fitting)}."
}
