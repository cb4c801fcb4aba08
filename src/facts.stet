// What can be asked about a collision, and what the answers can be.
import ./compass { Direction, Eighths }
import ./contact { Motion, Zone }
import ./junction { Lane, Place }
import ./movements { Manoeuvre }

pub type Vehicle = member | other

pub fn Vehicle.counterpart(self) -> Vehicle {
  if self is :member { :other } else { :member }
}

// A main topic is always asked about, so that the answers check one another. The others are asked
// about only if the answer would rule something out, or before the oncoming side is inferred.
pub table Topic | is_main: Bool {
  from          | true
  manoeuvre     | true
  motion        | true
  touched       | true
  other_side    | false
  to            | false
  lane          | false
  next_lane     | false
  place         | false
}

// The road that the second vehicle came from, seen from this one as it neared the junction.
pub table Side | angle: Eighths {
  ahead        | 0
  right        | 2
  same_road    | 4
  left         | 6
}

pub type Value =
  | road(Direction)
  | manoeuvre(Manoeuvre)
  | motion(Motion)
  | zone(Zone)
  | side(Side)
  | lane(Lane)
  | place(Place)

// Every value of a topic, whatever the layout.
pub fn Topic.values(self) -> List<Value> {
  match self {
    :from | :to => Direction.all.filter(road => road.is_square()).map(road => Value.road(road))
    :manoeuvre => Manoeuvre.all.map(manoeuvre => Value.manoeuvre(manoeuvre))
    :motion => Motion.all.map(motion => Value.motion(motion))
    :touched => Zone.all.map(zone => Value.zone(zone))
    :other_side => Side.all.map(side => Value.side(side))
    :lane | :next_lane => Lane.all.map(lane => Value.lane(lane))
    :place => Place.all.map(place => Value.place(place))
  }
}

pub data Question { vehicle: Vehicle, topic: Topic }

pub const all_questions: List<Question> =
  Vehicle.all.flat_map(vehicle => Topic.all.map(topic => Question { vehicle, topic }))

// A definite answer to a question.
pub data Fact { question: Question, value: Value }
