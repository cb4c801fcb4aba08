// What a scene reads from a reply.
import json
import server/scenarios { Reply }
import ../diagram { Diagram, Sketch }

// The path of the interview that a reply has just opened.
pub fn path_of(opened: Reply) -> Text { "/interviews/{opened.text_at("id")}" }

// Whether it got 409, with this code.
pub fn is_refused(reply: Reply, code: Str) -> Bool {
  reply.status() == 409 and reply.text_at("error") == code
}

// The id of the question that's asked, or else the status.
pub fn step(reply: Reply) -> Text {
  reply.text_at(if reply.text_at("status") == "asking" { "next_question.id" } else { "status" })
}

pub fn diagram_in(reply: Reply) -> Diagram {
  json.decode<Diagram>(reply.json_at("statement.diagram"))
}

pub fn sketch_in(reply: Reply) -> Sketch { diagram_in(reply).sketch else panic("no sketch") }

data ShownLine is json.Json { question: Text, basis: Text, values: List<Text> }

data ShownChange is json.Json { question: Text, before: ShownLine, after: ShownLine }

// Its basis and values, as in "unknown own_side oncoming_side".
fn ShownLine.finding(self) -> Text { "{@basis} {@values.join(" ")}" }

// The finding on the statement's line about a question.
pub fn line_in(reply: Reply, question: Str) -> Text {
  lines = json.decode<List<ShownLine>>(reply.json_at("statement.lines"))
  (lines.first_where(it => it.question == question) else panic("no such line")).finding()
}

// The findings about the four lanes, with the member's vehicle first.
pub fn lane_lines(reply: Reply) -> List<Text> {
  questions: List<Str> = ["member.lane", "member.next_lane", "other.lane", "other.next_lane"]
  questions.map(question => line_in(reply, question))
}

// Each of a correction's changes, as in "other.to: inferred west to stated west".
pub fn changes_in(reply: Reply) -> List<Text> {
  json.decode<List<ShownChange>>(reply.json_at("statement.changes"))
    .map(it => "{it.question}: {it.before.finding()} to {it.after.finding()}")
}

data ShownQuery is json.Json { question: Text, status: Text }

// Each query's question and status. The summary has to count those that are open.
pub fn queries_in(reply: Reply) -> List<Text> {
  shown = json.decode<List<ShownQuery>>(reply.json_at("queries"))
  expect reply.int_at("interview.open_queries") == shown.count(it => it.status == "open")
  shown.map(it => "{it.question} {it.status}")
}
