// The words for questions and answers. An option, a conflict and a statement all use the same
// sentence for a fact. No sentence depends on which vehicle it's about, apart from the names, and
// none has one vehicle act on the other.
import ./compass { Direction }
import ./contact { Motion, Zone }
import ./facts { all_questions, Fact, Question, Side, Topic, Value, Vehicle }
import ./junction { Lane, Place }
import ./movements { Manoeuvre }
import ./site { Site }

pub fn question_id(question: Question) -> Text { "{question.vehicle.name}.{question.topic.name}" }

pub fn question_with_id(id: Str) -> Question? {
  claim if result is some(question) { question_id(question) == id }

  all_questions.first_where(question => question_id(question) == id)
}

pub fn value_id(site: Site, value: Value) -> Text {
  match value {
    :road(road) => site.compass_point(road).name
    :manoeuvre(manoeuvre) => manoeuvre.name
    :motion(motion) => motion.name
    :zone(zone) => zone.name
    :side(side) => side.name
    :lane(lane) => lane.name
    :place(place) => place.name
  }
}

// The interview speaks to the member, and the statement speaks about them.
pub type Voice = interview | statement

table vehicle_name(voice: Voice, vehicle: Vehicle) -> Str {
  :interview | :member => "your vehicle"
  :statement | :member => "the member's vehicle"
  _          | :other  => "the other vehicle"
}

// The member and the claims handler are told these conventions in the same words.
pub const about_lanes = "A finished change of lanes counts as having been in the new lane all along, so a vehicle that was already out overtaking counts as having started from the oncoming side. If a change was under way, even after a turn, the two lanes are those of that change."

pub const about_reversing = "A reversing vehicle is described by the way that it had driven in, so one backing out of a side road was bound for that road."

const if_not_seen =
  "If you didn't see it drive in, say that you're unsure where it came from and what it was doing."

// What a question takes for granted.
fn conventions(topic: Topic) -> List<Text> {
  match topic {
    :from | :other_side | :to => [about_reversing, if_not_seen]
    :manoeuvre => [
      "A change of lanes counts only if it was still under way.",
      about_reversing,
      if_not_seen,
    ]
    :lane | :next_lane => [about_lanes]
    :place => [
      "Go by where the dent was made.",
      "If that was at the very edge of the junction, say that you're unsure.",
    ]
    :motion | :touched => []
  }
}

pub fn prompt(question: Question) -> Text {
  ([bare_prompt(question)] + conventions(question.topic)).join(" ")
}

fn bare_prompt(question: Question) -> Text {
  vehicle = vehicle_name(:interview, question.vehicle)
  second = vehicle_name(:interview, question.vehicle.counterpart())
  match question.topic {
    :from => "Which road did {vehicle} come from?"
    :manoeuvre => "What was {vehicle} doing, or waiting to do? Use its driver's left and right."
    :motion => "Was {vehicle} moving at the moment of contact?"
    :touched => "Where was {vehicle} touched? Use its driver's left and right."
    :other_side =>
      "Seen from {vehicle} as it neared the junction, which road did {second} come from?"
    :to => "Which road was {vehicle} bound for?"
    :lane => "Which lane did {vehicle} start from? Use its driver's left and right."
    :next_lane => "Which lane was {vehicle} bound for? Use its driver's left and right."
    :place => "Had {vehicle} reached the junction when it was touched?"
  }
}

// What a question is about, as words that can follow "It isn't known".
pub fn subject(question: Question) -> Text {
  vehicle = vehicle_name(:statement, question.vehicle)
  second = vehicle_name(:statement, question.vehicle.counterpart())
  match question.topic {
    :from => "which road {vehicle} came from"
    :manoeuvre => "what {vehicle} was doing"
    :motion => "how {vehicle} was moving at the moment of contact"
    :touched => "where {vehicle} was touched"
    :other_side => "which way {second} came from, as seen from {vehicle}"
    :to => "which road {vehicle} was bound for"
    :lane => "which lane {vehicle} started from"
    :next_lane => "which lane {vehicle} was bound for"
    :place => "how far through the junction {vehicle} was"
  }
}

pub fn sentence(site: Site, voice: Voice, fact: Fact) -> Text {
  Question { vehicle: whose, topic } = fact.question
  vehicle = vehicle_name(voice, whose)
  second = vehicle_name(voice, whose.counterpart())
  words = match fact.value {
    :road(road) if topic is :from => "{vehicle} came from {road_words(site, road)}"
    :road(road) => "{vehicle} was bound for {road_words(site, road)}"
    :manoeuvre(manoeuvre) => "{vehicle} was {manoeuvre_words(manoeuvre)}"
    :motion(motion) => "at the moment of contact, {vehicle} was {motion_words(motion)}"
    :zone(zone) => "{vehicle} was touched on its {zone_words(zone)}"
    :side(side) =>
      "seen from {vehicle} as it neared the junction, {second} came from {side_words(side)}"
    :lane(lane) if topic is :lane => "{vehicle} started from {lane_words(lane)}"
    :lane(lane) => "{vehicle} was bound for {lane_words(lane)}"
    :place(place) => "{vehicle} was touched {place_words(place)}"
  }

  "{words[..1].upper_ascii()}{words[1..]}."
}

fn road_words(site: Site, road: Direction) -> Text {
  words = "the road to the {site.compass_point(road).name.replace("_", "-")}"
  if site.road_names.get(road) is some(name) { "{words} (\"{name}\")" } else { words }
}

table manoeuvre_words(manoeuvre: Manoeuvre) -> Str {
  :going_straight => "going straight on"
  :turning_left   => "making a turn to its left"
  :turning_right  => "making a turn to its right"
  :turning_back   => "turning to go back the way it came"
  :moving_left    => "changing lanes to its left"
  :moving_right   => "changing lanes to its right"
}

table motion_words(motion: Motion) -> Str {
  :forward   => "moving forward"
  :stopped   => "standing still"
  :reversing => "reversing back the way it had come"
}

table zone_words(zone: Zone) -> Str {
  :front       => "front"
  :front_right => "front right corner"
  :right       => "right side"
  :rear_right  => "rear right corner"
  :rear        => "rear"
  :rear_left   => "rear left corner"
  :left        => "left side"
  :front_left  => "front left corner"
}

table side_words(side: Side) -> Str {
  :ahead     => "the road ahead"
  :right     => "the road on the right"
  :same_road => "the same road"
  :left      => "the road on the left"
}

table lane_words(lane: Lane) -> Str {
  :own_side      => "the single lane on its own side of the road"
  :left_lane     => "the left of the two lanes on its own side of the road"
  :right_lane    => "the right of the two lanes on its own side of the road"
  :oncoming_side => "the oncoming side of the road"
}

table place_words(place: Place) -> Str {
  :before_junction => "before the junction"
  :in_junction     => "in the junction"
  :after_junction  => "after the junction"
}
