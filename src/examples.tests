// Helpers that several modules' tests share.
import random
import ./answers { Answers }
import ./facts { all_questions, Fact, Question, Topic, Value, Vehicle }
import ./fit
import ./inquiry
import ./junction { DrivingSide, Junction, Layout }
import ./compass { Direction }
import ./contact { Motion, Zone }
import ./movements { Manoeuvre }

pub const crossroads = Junction { layout: :crossroads, drives_on: :left }

pub fn any_junction() -> Junction {
  Junction { layout: each(Layout.all), drives_on: each(DrivingSide.all) }
}

pub fn junction_without_island() -> Junction {
  Junction {
    layout: each(Layout.all.filter(it => it is not :roundabout)),
    drives_on: each(DrivingSide.all),
  }
}

pub fn pick<T: Copy>(edit rng: random.Rng, choices: [T]) -> T { choices[rng.below(choices.size)] }

pub fn fact(vehicle: Vehicle, topic: Topic, value: Value) -> Fact {
  Fact { question: Question { vehicle, topic }, value }
}

// The answers to the main questions about one vehicle.
pub fn account(
  vehicle: Vehicle,
  from: Direction,
  manoeuvre: Manoeuvre,
  zone: Zone,
  motion: Motion = :forward,
) -> List<Fact> {
  [
    fact(vehicle, :from, :road(from)),
    fact(vehicle, :manoeuvre, :manoeuvre(manoeuvre)),
    fact(vehicle, :motion, :motion(motion)),
    fact(vehicle, :touched, :zone(zone)),
  ]
}

// Both vehicles start from their own side of a narrow road, and are bound for it.
pub fn own_sides() -> List<Fact> {
  Vehicle.all.flat_map(
    vehicle => [Topic.lane, :next_lane].map(topic => fact(vehicle, topic, :lane(:own_side)))
  )
}

// The same account, with the two vehicles changed over.
pub fn swapped(given: [Fact]) -> List<Fact> {
  given.map(it => fact(it.question.vehicle.counterpart(), it.question.topic, it.value))
}

pub fn answers_of(given: [Fact]) -> Answers {
  var answers = Answers.new()
  for Fact { question, value } in given { answers.set(question, :said(value)) }
  answers
}

// Like `answers_of`, but the member is unsure of whatever else they're asked.
pub fn finished(junction: Junction, given: [Fact]) -> Answers {
  var answers = answers_of(given)
  fitting = fit.fit(junction, given)
  while inquiry.next_question(fitting, answers) is some(question) { answers.set(question, :unsure) }
  answers
}

// What a driver tells of the truth, given their chance of answering each kind of question.
pub fn with_gaps(truth: [Fact], edit rng: random.Rng, main: F64, follow_up: F64) -> List<Fact> {
  truth.filter(it => rng.chance(if it.question.topic.is_main { main } else { follow_up }))
}

// A collision, as the true answer to every question.
pub fn random_collision(junction: Junction, edit rng: random.Rng) -> List<Fact> {
  var truth = List<Fact>()
  for question in all_questions {
    values = fit.fit(junction, truth).values(question)
    truth.push(Fact { question, value: pick(edit rng, values) })
  }

  truth
}

// The phrases that carry each convention, in a question or in a statement.
pub const lane_convention: List<Text> = [
  "finished change of lanes",
  "in the new lane all along",
  "already out overtaking",
  "even after a turn",
  "the two lanes are those of that change",
]

pub const reversing_convention: List<Text> = [
  "by the way that it had driven in",
  "one backing out of a side road was bound for that road",
]

const blaming: List<Text> = [
  "fault", "blame", "liab", "fail", "wrong", "should", "caus", "hit", "struck", "priority",
  "careless", "into", "responsib", "neglig", "guilt", "illegal", "ought", "give way", "sudden",
]

pub fn blames(text: Str) -> Bool { blaming.any(word => text.lower_ascii().contains(word)) }

// The text in lower case, with the two vehicles' names changed over. `member` is what it calls the
// member's.
pub fn with_names_swapped(text: Str, member: Str = "the member's vehicle") -> Text {
  text.lower_ascii()
    .replace(member, "#")
    .replace("the other vehicle", member)
    .replace("#", "the other vehicle")
}
