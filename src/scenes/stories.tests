// The accounts that members give in scenes, and the ways to tell a whole one.
import server/scenarios { Reply, TestClient }
import ./steps { approve_as_shown, begin, Opening, say }

// A member's account. Each vehicle's four words are its `from`, `manoeuvre`, `motion` and
// `touched`, and `more` has any other questions and their answers.
pub data Story { layout: Text, member: Text, other: Text, more: List<(Text, Text)> = [] }

pub fn Story.answers(self) -> List<(Text, Text)> {
  var answers = List<(Text, Text)>()
  for (vehicle, words) in [("member", @member[..]), ("other", @other[..])] {
    for at, topic in ["from", "manoeuvre", "motion", "touched"] {
      answers.push(("{vehicle}.{topic}", words.words().list()[at]))
    }
  }

  answers + @more
}

pub const own_sides: List<(Text, Text)> = [
  ("member.lane", "own_side"),
  ("member.next_lane", "own_side"),
  ("other.lane", "own_side"),
  ("other.next_lane", "own_side"),
]

// The other vehicle turns out of the side road, and meets the member's right side. These are just
// the questions that the service asks, in its order.
pub const side_impact = Story {
  layout: "t_junction",
  member: "west going_straight forward right",
  other: "south turning_right forward front",
  more: [("member.lane", "own_side"), ("other.lane", "unsure")],
}

// The other vehicle pulls out of the side road to its left, or so the member says at first.
pub const pulling_out = Story {
  layout: "t_junction",
  member: "east going_straight forward front",
  other: "south turning_left forward right",
  more: [
    ("member.lane", "own_side"),
    ("member.place", "in_junction"),
    ("other.lane", "own_side"),
    ("other.next_lane", "own_side"),
  ],
}

// Only the oncoming side fits the other vehicle, which the member hasn't been asked about yet.
pub const head_on = Story {
  layout: "crossroads",
  member: "west going_straight forward front",
  other: "east going_straight forward front",
  more: [("member.place", "before_junction"), ("member.lane", "own_side")],
}

// The member waits to turn out of the side road, and the other vehicle turns in across them.
pub const cut_corner = Story {
  layout: "t_junction",
  member: "south turning_right stopped front_right",
  other: "west turning_right forward front_right",
  more: own_sides,
}

// Gives each of a story's answers, and returns the interview as it's then shown.
pub fn tell(member: TestClient, path: Str, story: Story) -> Reply {
  for (question, value) in story.answers() {
    expect say(member, path, question, value).status() == 200
  }

  member.get(path)
}

pub fn tell_and_approve(member: TestClient, path: Str, story: Story) {
  _ = tell(member, path, story)
  expect approve_as_shown(member, path).status() == 204
}

// Like `begin`, but Ann has told her story.
pub fn begin_told(story: Story) -> (TestClient, Text) {
  (ann, path) = begin(Opening { layout: story.layout })
  _ = tell(ann, path, story)
  (ann, path)
}

// Like `begin`, but Ann has told her story and approved its statement.
pub fn begin_approved(story: Story) -> (TestClient, Text) {
  (ann, path) = begin(Opening { layout: story.layout })
  tell_and_approve(ann, path, story)
  (ann, path)
}
