// Keeps the lane movements that fit a set of facts.
//
// A collision is a pair of parts, one for each vehicle. There are millions of such pairs, so this
// keeps just each vehicle's parts, and drops those that pair with none of the other's.
import ./compass { Direction }
import ./contact { Body, Motion, Pose, Reach, Surfaces, Zone }
import ./facts { Fact, Question, Side, Topic, Value, Vehicle }
import ./junction { Junction, Place }
import ./movements { Movement, Track }

// One vehicle's part in a collision, which answers every question about that vehicle.
pub data Part { movement: Movement, body: Body, place: Place, other_side: Side }

pub fn Part.value(self, topic: Topic) -> Value {
  match topic {
    :from => :road(@movement.from)
    :manoeuvre => :manoeuvre(@movement.manoeuvre)
    :motion => :motion(@body.motion)
    :touched => :zone(@body.zone)
    :other_side => :side(@other_side)
    :to => :road(@movement.to)
    :lane => :lane(@movement.lane)
    :next_lane => :lane(@movement.next_lane)
    :place => :place(@place)
  }
}

// The road that the second vehicle came from.
pub fn Part.other_road(self) -> Direction { @movement.from.opposite().turned(@other_side.angle) }

pub fn Part.is_sweeping(self) -> Bool { @body.pose.stance is :sweeping(_) }

// Two parts that pair, and so are one way in which the collision could have happened.
pub data Position { member: Part, other: Part }

pub fn Position.part(self, vehicle: Vehicle) -> Part {
  if vehicle is :member { @member } else { @other }
}

// The parts that each vehicle can have had.
pub data Fit { member: List<Part>, other: List<Part> }

pub fn Fit.parts(self, vehicle: Vehicle) -> [Part] {
  if vehicle is :member { @member } else { @other }
}

// Each of the member's parts has a partner, so the other vehicle has parts whenever they do.
pub fn Fit.is_empty(self) -> Bool { @member.is_empty() }

// The answers to a question that are still possible.
pub fn Fit.values(self, question: Question) -> List<Value> {
  claim every part in @parts(question.vehicle) { result.has(part.value(question.topic)) }
  claim every i in 0..result.size {
    every j in 0..i { result[i] != result[j] }
  }

  claim every value in result {
    @parts(question.vehicle).any(part => part.value(question.topic) == value)
  }

  parts = @parts(question.vehicle)
  question.topic.values().filter(value => parts.any(part => part.value(question.topic) == value))
}

spec fn Part.agrees_with(self, given: [Fact], vehicle: Vehicle) -> Bool {
  every fact in given {
    fact.question.vehicle != vehicle or @value(fact.question.topic) == fact.value
  }
}

pub fn fit(junction: Junction, given: [Fact]) -> Fit {
  // No answer is bent or set aside to make a part fit.
  claim every vehicle: Vehicle {
    every part in result.parts(vehicle) { part.agrees_with(given, vehicle) }
  }

  paired(candidates(junction, given, :member), candidates(junction, given, :other))
}

// This needs only half of the search.
pub fn can_fit(junction: Junction, given: [Fact]) -> Bool {
  claim if fit(junction, given) returns found { result == not found.is_empty() }

  (member, other) = (candidates(junction, given, :member), candidates(junction, given, :other))
  not with_a_partner(member, other).is_empty()
}

// Keeps the parts that pair with one of the other vehicle's.
pub fn paired(member: [Part], other: [Part]) -> Fit {
  kept = with_a_partner(member, other)
  Fit { other: with_a_partner(other, kept), member: kept }
}

// The answers to a question that this junction allows, whatever else has been said.
pub fn options(junction: Junction, question: Question) -> List<Value> {
  tracks = movements.tracks(junction)
  question.topic.values().filter(value => {
    tracks.any(track => allows_movement([Fact { question, value }], track.movement))
  })
}

fn allows(given: [Fact], topic: Topic, value: Value) -> Bool {
  given.all(fact => fact.question.topic != topic or fact.value == value)
}

fn allows_movement(given: [Fact], movement: Movement) -> Bool {
  allows(given, :from, :road(movement.from))
    and allows(given, :lane, :lane(movement.lane))
    and allows(given, :manoeuvre, :manoeuvre(movement.manoeuvre))
    and allows(given, :to, :road(movement.to))
    and allows(given, :next_lane, :lane(movement.next_lane))
}

// The rest of a part, which can go with any pose.
data Detail { other_side: Side, motion: Motion, zone: Zone }

fn allows_detail(given: [Fact], detail: Detail) -> Bool {
  allows(given, :other_side, :side(detail.other_side))
    and allows(given, :motion, :motion(detail.motion))
    and allows(given, :touched, :zone(detail.zone))
}

fn allowed_details(given: [Fact]) -> List<Detail> {
  claim every detail: Detail { result.has(detail) == allows_detail(given, detail) }

  every_detail = Side.all.flat_map(other_side => {
    Motion.all.flat_map(motion => Zone.all.map(zone => Detail { other_side, motion, zone }))
  })

  every_detail.filter(detail => allows_detail(given, detail))
}

spec fn Part.is_on(self, junction: Junction, track: Track) -> Bool {
  @movement == track.movement
    and track.poses.has(@body.pose)
    and @place == junction.layout.place(@body.pose.at, @body.pose.travel)
}

spec fn Part.has_one_of(self, details: [Detail]) -> Bool {
  details.has(Detail { other_side: @other_side, motion: @body.motion, zone: @body.zone })
}

// Whether the answers allow all that a part has apart from its movement.
spec fn Part.is_allowed(self, given: [Fact], details: [Detail]) -> Bool {
  allows(given, :place, :place(@place)) and @has_one_of(details)
}

// Every part on the junction's tracks that agrees with what's given about one vehicle.
fn candidates(junction: Junction, about_both: [Fact], vehicle: Vehicle) -> List<Part> {
  claim every part: Part {
    result.has(part)
      == (part.agrees_with(about_both, vehicle)
        and movements.tracks(junction).any(track => part.is_on(junction, track)))
  }

  given = about_both.filter(fact => fact.question.vehicle == vehicle)
  (tracks, details) = (movements.tracks(junction), allowed_details(given))
  prove every part: Part {
    part.agrees_with(about_both, vehicle)
      == (allows_movement(given, part.movement) and part.is_allowed(given, details))
  }

  var parts = List<Part>()
  for done, track in tracks {
    invariant every part: Part {
      parts.has(part)
        == (part.agrees_with(about_both, vehicle)
          and tracks[..done].any(it => part.is_on(junction, it)))
    }

    if allows_movement(given, track.movement) {
      add_track(edit parts, junction, track, given, details)
    }
  }

  parts
}

fn add_track(
  edit parts: List<Part>,
  junction: Junction,
  track: Track,
  given: [Fact],
  details: [Detail],
) {
  claim every part: Part {
    parts.has(part)
      == ((old parts).has(part)
        or (part.is_on(junction, track) and part.is_allowed(given, details)))
  }

  for pose in track.poses {
    place = junction.layout.place(pose.at, pose.travel)
    if allows(given, :place, :place(place)) {
      add_pose(edit parts, track.movement, pose, place, details)
    }
  }
}

fn add_pose(
  edit parts: List<Part>,
  movement: Movement,
  pose: Pose,
  place: Place,
  details: [Detail],
) {
  claim every part: Part {
    parts.has(part)
      == ((old parts).has(part)
        or (part.movement == movement
          and part.body.pose == pose
          and part.place == place
          and part.has_one_of(details)))
  }

  for Detail { other_side, motion, zone } in details {
    parts.push(Part { movement, body: Body { pose, motion, zone }, place, other_side })
  }
}

// Two parts can pair only if they agree on where each vehicle came from.
data Roads { own: Direction, other: Direction }

fn Part.roads(self) -> Roads { Roads { own: @movement.from, other: @other_road() } }

// Parts come in runs that have the same roads and pose, so each run needs just one lookup.
fn Part.run_key(self) -> (Side, Direction, Pose) { (@other_side, @movement.from, @body.pose) }

// Those of one vehicle's parts that pair with any of `partners`, which are the other vehicle's.
pub fn with_a_partner(parts: [Part], partners: [Part]) -> List<Part> {
  claim every part in result { parts.has(part) }

  if partners.is_empty() { return [] }

  var offered = Map<Roads, Map<Reach, Surfaces>>()
  for run in partners.chunks_by(partner => partner.run_key()) {
    Roads { own, other } = run[0].roads()
    edit by_reach = offered.get_or_insert(Roads { own: other, other: own }, Map())
    edit surfaces = by_reach.get_or_insert(run[0].body.pose.reach(), Surfaces.new())
    for partner in run { surfaces.add(partner.body) }
  }

  var kept = List<Part>(), gathered = Map<(Roads, Reach), Surfaces>()
  for run in parts.chunks_by(part => part.run_key()) {
    (roads, here) = (run[0].roads(), run[0].body.pose.reach())
    by_reach = offered.get(roads) else continue
    surfaces = gathered.get_or_insert_by((roads, here), () => surfaces_near(here, by_reach))
    for part in run {
      if surfaces.meet(part.body) { kept.push(part) }
    }
  }

  kept
}

fn surfaces_near(here: Reach, by_reach: Map<Reach, Surfaces>) -> Surfaces {
  var near = Surfaces.new()
  for there, theirs in by_reach { near.add_near(here, there, theirs) }
  near
}
