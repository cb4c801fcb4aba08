// Turning a junction on the map changes its compass points and coordinates, and nothing else.
import json
import random
import server/scenarios { Reply, TestClient }
import ../coordinates { Xy }
import ../diagram { Diagram }
import ../driving { driven_collision }
import ../examples { any_junction }
import ../junction { Junction }
import ../progress { QuestionView }
import ../site { Site }
import ../wording
import ./replies { diagram_in, path_of }
import ./steps { begin, hire, open, Opening, road_named, say, sign_up, with_server }

// An interview at some rotation, with the ids of the roads that lie north, east, south and west
// before it.
data Turned { path: Text, roads: List<Text> }

fn Turned.new(agent: TestClient, junction: Junction, rotation: Int, roads: List<Text>) -> Turned {
  opened = open(agent, Opening {
    layout: junction.layout.name,
    drives_on: junction.drives_on.name,
    rotation,
    road_names: road_named(roads[2], "Mill Lane"),
  })

  Turned { path: path_of(opened), roads }
}

const upright_roads: List<Text> = ["north", "east", "south", "west"]

// Gives an answer that's worded for the upright junction.
fn Turned.say(self, member: TestClient, question: Str, value: Str) -> Reply {
  say(
    member,
    @path,
    question,
    if upright_roads.find(value) is some(at) { @roads[at] } else { value },
  )
}

// All that a reply asks or concludes, with a number in place of each road's compass point.
fn Turned.conclusions(self, reply: Reply) -> Text {
  var fields: List<Text> = ["status", "answers", "conflicts", "next_question", "movements"]
  if reply.json_at("statement") != "null" { fields.extend(["statement.text", "statement.lines"]) }
  var text = fields.map(field => reply.json_at(field)).join("\n")
  for at, road in @roads {
    text = text.replace(road, "#{at}").replace(road.replace("_", "-"), "#{at}")
  }

  text
}

fn say_in_both(
  member: TestClient,
  upright: Turned,
  turned: Turned,
  question: Str,
  value: Str,
) -> Reply {
  reply = upright.say(member, question, value)
  expect upright.conclusions(reply) == turned.conclusions(turned.say(member, question, value))
  reply
}

fn points_of(reply: Reply) -> List<Xy> {
  Diagram { junction, roads, sketch, .. } = diagram_in(reply)
  var points = junction + roads.flat_map(road => road.centre_line)
  if sketch is some(drawn) {
    points.push(drawn.contact)
    for figure in [drawn.member, drawn.other] {
      points.extend([figure.centre] + figure.outline + (figure.path else []))
    }
  }

  points
}

fn expect_turned_diagram(upright: Reply, turned: Reply, rotation: Int) {
  (before, after) = (points_of(upright), points_of(turned))
  expect before.size == after.size
  for at, point in before {
    (x, y) = (F64(point.x), F64(point.y))
    (distance, bearing) = ((x * x + y * y).sqrt(), x.atan2(y) + F64(rotation).to_radians())

    // Each diagram is rounded to whole centimetres, in up to three steps.
    expect (F64(after[at].x) - distance * bearing.sin()).abs() < 3.0
    expect (F64(after[at].y) - distance * bearing.cos()).abs() < 3.0
  }
}

const second_thoughts: List<(Text, Text)> = [
  ("member.touched", "left"),
  ("member.touched", "right"),
  ("other.other_side", "left"),
  ("other.other_side", "right"),
  ("other.manoeuvre", "turning_left"),
  ("member.to", "south"),
]

test "a whole interview goes the same way however its junction is turned" with scenarios {
  set_time_limit(5m)
  junction = any_junction()
  turns: List<(Int, List<Text>)> = [
    (90, ["east", "south", "west", "north"]),
    (23, ["north_east", "south_east", "south_west", "north_west"]),
    (202, ["south", "west", "north", "east"]),
    (337, ["north_west", "north_east", "south_east", "south_west"]),
  ]

  (rotation, roads) = turns[(Int(junction.layout) + 2 * Int(junction.drives_on)) % turns.size]
  var rng = random.new(Int(junction.layout))
  truth = Map.of(
    driven_collision(junction, edit rng),
    it => (wording.question_id(it.question), wording.value_id(Site { junction }, it.value)),
  )

  with_server(() => {
    (ann, al) = (sign_up("ann"), hire("al", "agent"))
    (upright, turned) =
      (Turned(al, junction, 0, upright_roads), Turned(al, junction, rotation, roads))

    var reply = ann.get(upright.path)
    expect upright.conclusions(reply) == turned.conclusions(ann.get(turned.path))
    while reply.text_at("status") == "asking" {
      question = reply.text_at("next_question.id")
      reply = say_in_both(ann, upright, turned, question, truth.get(question) else "unsure")
    }

    expect reply.text_at("status") == "ready"
    expect_turned_diagram(reply, ann.get(turned.path), rotation)

    // Then she tries other lefts, rights and roads, one at a time.
    var conflicts_seen = 0
    for (question, value) in second_thoughts {
      conflicts_seen += say_in_both(ann, upright, turned, question, value).int_at("conflicts.size")
      _ = say_in_both(ann, upright, turned, question, truth.get(question) else "unsure")
    }

    expect conflicts_seen > 0
  })
}

test "each road is offered by its nearest compass point" with scenarios {
  (rotation, offered) = each(
    (22, "east south west unsure"),
    (338, "east south west unsure"),
    (23, "south_east south_west north_west unsure"),
    (337, "north_east south_east south_west unsure"),
  )

  with_server(() => {
    (ann, path) = begin(Opening { rotation })
    question = json.decode<QuestionView>(ann.get(path).json_at("next_question"))
    expect question.id == "member.from"
    expect question.options.map(option => option.value).join(" ") == offered
  })
}
