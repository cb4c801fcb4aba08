// Keeps the lane movements that fit a set of facts.
//
// A collision is a pair of parts, one for each vehicle. There are millions of such pairs, so this
// keeps just each vehicle's parts, and drops those that pair with none of the other's.
import ./compass { Direction }
import ./contact { Body, Motion, Pose, Reach, Surfaces, Zone }
import ./facts { Fact, Question, Side, Topic, Value, Vehicle }
import ./junction { Junction, Place }
import ./movements { Movement, Track }

// One vehicle's part in a collision, which answers every question about that vehicle.
pub data Part { movement: Movement, body: Body, place: Place, other_side: Side }

pub fn Part.value(self, topic: Topic) -> Value {
  match topic {
    :from => :road(@movement.from)
    :manoeuvre => :manoeuvre(@movement.manoeuvre)
    :motion => :motion(@body.motion)
    :touched => :zone(@body.zone)
    :other_side => :side(@other_side)
    :to => :road(@movement.to)
    :lane => :lane(@movement.lane)
    :next_lane => :lane(@movement.next_lane)
    :place => :place(@place)
  }
}

// The road that the second vehicle came from.
pub fn Part.other_road(self) -> Direction { @movement.from.opposite().turned(@other_side.angle) }

// The parts that each vehicle can have had.
pub data Fit { member: List<Part>, other: List<Part> }

pub fn Fit.parts(self, vehicle: Vehicle) -> [Part] {
  if vehicle is :member { @member } else { @other }
}

// Each of the member's parts has a partner, so the other vehicle has parts whenever they do.
pub fn Fit.is_empty(self) -> Bool { @member.is_empty() }

// The answers to a question that are still possible.
pub fn Fit.values(self, question: Question) -> List<Value> {
  claim every part in @parts(question.vehicle) { result.has(part.value(question.topic)) }
  claim every i in 0..result.size {
    every j in 0..i { result[i] != result[j] }
  }

  claim every value in result {
    @parts(question.vehicle).any(part => part.value(question.topic) == value)
  }

  parts = @parts(question.vehicle)
  question.topic.values().filter(value => parts.any(part => part.value(question.topic) == value))
}

pub fn fit(junction: Junction, given: [Fact]) -> Fit {
  paired(candidates(junction, given, :member), candidates(junction, given, :other))
}

// This needs only half of the search.
pub fn can_fit(junction: Junction, given: [Fact]) -> Bool {
  claim if fit(junction, given) returns found { result == not found.is_empty() }

  (member, other) = (candidates(junction, given, :member), candidates(junction, given, :other))
  not with_a_partner(member, other).is_empty()
}

// Keeps the parts that pair with one of the other vehicle's.
pub fn paired(member: [Part], other: [Part]) -> Fit {
  kept = with_a_partner(member, other)
  Fit { other: with_a_partner(other, kept), member: kept }
}

// The answers to a question that this junction allows, whatever else has been said.
pub fn options(junction: Junction, question: Question) -> List<Value> {
  tracks = movements.tracks(junction)
  question.topic.values().filter(value => {
    tracks.any(track => allows_movement([Fact { question, value }], track.movement))
  })
}

fn allows(given: [Fact], topic: Topic, value: Value) -> Bool {
  given.all(fact => fact.question.topic != topic or fact.value == value)
}

fn allows_movement(given: [Fact], movement: Movement) -> Bool {
  allows(given, :from, :road(movement.from))
    and allows(given, :lane, :lane(movement.lane))
    and allows(given, :manoeuvre, :manoeuvre(movement.manoeuvre))
    and allows(given, :to, :road(movement.to))
    and allows(given, :next_lane, :lane(movement.next_lane))
}

// The parts that agree with what's given about one vehicle.
fn candidates(junction: Junction, about_both: [Fact], vehicle: Vehicle) -> List<Part> {
  given = about_both.filter(fact => fact.question.vehicle == vehicle)
  motions = Motion.all.filter(motion => allows(given, :motion, :motion(motion)))
  zones = Zone.all.filter(zone => allows(given, :touched, :zone(zone)))
  sides = Side.all.filter(side => allows(given, :other_side, :side(side)))

  var parts = List<Part>()
  for Track { movement, poses, .. } in movements.tracks(junction) {
    if not allows_movement(given, movement) { continue }
    for pose in poses {
      place = junction.layout.place(pose.at, pose.travel)
      if not allows(given, :place, :place(place)) { continue }
      for other_side in sides {
        for motion in motions {
          for zone in zones {
            parts.push(Part { movement, body: Body { pose, motion, zone }, place, other_side })
          }
        }
      }
    }
  }

  parts
}

// Two parts can pair only if they agree on where each vehicle came from.
data Roads { own: Direction, other: Direction }

fn Part.roads(self) -> Roads { Roads { own: @movement.from, other: @other_road() } }

// Parts come in runs that have the same roads and pose, so each run needs just one lookup.
fn Part.run_key(self) -> (Side, Direction, Pose) { (@other_side, @movement.from, @body.pose) }

fn with_a_partner(parts: [Part], partners: [Part]) -> List<Part> {
  if partners.is_empty() { return [] }

  var offered = Map<Roads, Map<Reach, Surfaces>>()
  for run in partners.chunks_by(partner => partner.run_key()) {
    Roads { own, other } = run[0].roads()
    edit by_reach = offered.get_or_insert(Roads { own: other, other: own }, Map())
    edit surfaces = by_reach.get_or_insert(run[0].body.pose.reach(), Surfaces.new())
    for partner in run { surfaces.add(partner.body) }
  }

  var kept = List<Part>(), gathered = Map<(Roads, Reach), Surfaces>()
  for run in parts.chunks_by(part => part.run_key()) {
    (roads, here) = (run[0].roads(), run[0].body.pose.reach())
    by_reach = offered.get(roads) else continue
    surfaces = gathered.get_or_insert_by((roads, here), () => surfaces_near(here, by_reach))
    for part in run {
      if surfaces.meet(part.body) { kept.push(part) }
    }
  }

  kept
}

fn surfaces_near(here: Reach, by_reach: Map<Reach, Surfaces>) -> Surfaces {
  var near = Surfaces.new()
  for there, theirs in by_reach { near.add_near(here, there, theirs) }
  near
}
