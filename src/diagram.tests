import random
import ./contact { Zone }
import ./coordinates { rotated }
import ./driving { brush, driven_collision, has_narrow_road, late_lane_change, swept_mouth }
import ./examples {
  account, any_junction, crossroads, fact, own_sides, pick, random_collision, with_gaps,
}
import ./facts { Fact, Question, Topic, Value, Vehicle }
import ./fit { Position }
import ./junction { DrivingSide, Junction, Place }

fn sketch_of(site: Site, given: [Fact]) -> Sketch? {
  diagram(site, fit.fit(site.junction, given)).sketch
}

test "a vehicle from the east meets the right side of one from the south" {
  given = account(:member, :south, :going_straight, :right)
    + account(:other, :east, :going_straight, :front)
    + [fact(:member, :lane, :lane(:own_side))]
  drawn = sketch_of(Site { junction: crossroads }, given) else panic("no sketch")
  expect drawn.contact == Xy { x: -180, y: -180 }
  expect drawn.member.centre == Xy { x: -270, y: -180 } and drawn.member.heading == 0
  expect drawn.other.centre == Xy { x: 40, y: -180 } and drawn.other.heading == 270
  expect drawn.member.path == [Xy { x: -180, y: -900 }, Xy { x: -180, y: 900 }]
  expect drawn.other.path is none  // Its lane isn't known.

  turned = sketch_of(Site { junction: crossroads, rotation: 90 }, given) else panic("no sketch")
  expect turned.other.centre == Xy { x: -180, y: -40 } and turned.other.heading == 0
}

test "it doesn't guess which vehicle was over the centre line" {
  site = Site { junction: crossroads }
  head_on = account(:member, :south, :going_straight, :front)
    + account(:other, :north, :going_straight, :front)
  expect sketch_of(site, head_on) is none
  expect sketch_of(site, head_on + [fact(each(Vehicle.all), :lane, :lane(:own_side))]) is not none
}

test "a vehicle that keeps to its own side isn't drawn over the centre line" {
  site = Site { junction: Junction { layout: :t_junction, drives_on: :right } }
  given = account(:other, :east, :going_straight, :front_right) + [
    fact(:member, :from, :road(:west)),
    fact(:member, :manoeuvre, :manoeuvre(:turning_back)),
    fact(:member, :motion, :motion(:forward)),
  ]

  drawn = sketch_of(site, given) else panic("no sketch")
  expect drawn.other.outline.all(corner => corner.y >= 0)
}

// How far a point is ahead of a figure's centre and to its right, from its heading alone.
fn Figure.locate(self, point: Xy) -> (F64, F64) {
  (east, north) = (F64(point.x - @centre.x), F64(point.y - @centre.y))
  bearing = east.atan2(north) - F64(@heading).to_radians()
  distance = (east * east + north * north).sqrt()
  (distance * bearing.cos(), distance * bearing.sin())
}

// Coordinates are rounded to whole centimetres.
const slack = 2.0

fn Figure.is_touched_at(self, point: Xy, zone: Zone) -> Bool {
  (ahead, right) = @locate(point)
  name = zone.name
  expected_ahead = if name.contains("front") {
    220.0
  } else if name.contains("rear") {
    -220.0
  } else {
    0.0
  }

  expected_right = if name.contains("right") {
    90.0
  } else if name.contains("left") {
    -90.0
  } else {
    0.0
  }

  (ahead - expected_ahead).abs() < slack and (right - expected_right).abs() < slack
}

// Whether all of the other figure lies beyond one of this one's sides.
fn Figure.keeps_out(self, other: Figure) -> Bool {
  corners = other.outline.map(corner => @locate(corner))
  [1.0, -1.0].any(sign => {
    corners.all(it => sign * it.0 > 220.0 - slack) or corners.all(it => sign * it.1 > 90.0 - slack)
  })
}

fn expect_touching(drawn: Sketch, given: [Fact]) {
  for Fact { question, value } in given {
    shape = if question.vehicle is :member { drawn.member } else { drawn.other }
    if value is :zone(zone) { expect shape.is_touched_at(drawn.contact, zone) }
  }

  expect drawn.member.keeps_out(drawn.other) or drawn.other.keeps_out(drawn.member)
}

fn expect_sketched(junction: Junction, truth: [Fact]) {
  for rotation in [0, 17, 90, 225, 359] {
    expect_touching(sketch_of(Site { junction, rotation }, truth) else panic("no sketch"), truth)
  }
}

test "the drawn vehicles touch at the dents, and don't overlap" {
  set_time_limit(120s)
  junction = any_junction()
  var rng = random.new(each(4, 5, 6))
  truths = [random_collision(junction, edit rng)]
    + List.filled_by(30, _ => driven_collision(junction, edit rng))
  for truth in truths { expect_sketched(junction, truth) }
}

// An outline's distances to the right of the centre line, for a vehicle that heads east.
fn Figure.span(self) -> (Int, Int) {
  rights = @outline.map(corner => -corner.y).sorted()
  (rights[0], rights[rights.size - 1])
}

test "a vehicle that isn't turning or changing lanes is drawn inside its own lane" {
  set_time_limit(120s)
  junction = Junction {
    layout: each(:t_junction, :wide_crossroads),
    drives_on: each(:left, :right),
  }

  (steady, second) = each((Vehicle.member, Vehicle.other), (Vehicle.other, Vehicle.member))
  var rng = random.new(14), sketched = 0
  for _ in 0..600 {
    position = pick(edit rng, junction.lanes(:west).filter(it => it.lane is not :oncoming_side))
    course: List<Fact> = if rng.chance(0.7) {
      [fact(steady, :manoeuvre, :manoeuvre(:going_straight))]
    } else {
      [
        fact(steady, :manoeuvre, :manoeuvre(:turning_right)),
        fact(steady, :place, :place(:before_junction)),
      ]
    }

    var given =
      course + [fact(steady, :from, :road(:west)), fact(steady, :lane, :lane(position.lane))]
    given.push(fact(steady, :touched, :zone(pick(edit rng, Zone.all))))
    for topic in Topic.all.filter(it => it.is_main) {
      given.push(fact(second, topic, pick(edit rng, topic.values())))
    }

    drawn = sketch_of(Site { junction }, given) else continue
    (left, right) = (if steady is :member { drawn.member } else { drawn.other }).span()
    expect 180 * (position.right - 1) <= left and right <= 180 * (position.right + 1)
    sketched += 1
  }

  expect sketched > 100
}

// A true account with gaps in it, or main answers that are picked blindly and may not fit.
fn any_account(junction: Junction, edit rng: random.Rng) -> List<Fact> {
  if rng.chance(0.3) {
    truth = driven_collision(junction, edit rng)
    return with_gaps(truth, edit rng, main: 0.9, follow_up: 0.4)
  }

  facts.all_questions
    .filter(question => question.topic.is_main)
    .map(question => Fact { question, value: pick(edit rng, fit.options(junction, question)) })
}

// How far a point is beyond a road's inner end and to the right of its centre line, looking outward
// and going by the diagram alone. Both are multiplied by the road's `length`, to stay exact.
data Offset { beyond: Int, right: Int, length: Int }

fn Road.offset_of(self, point: Xy) -> Offset {
  [edge, end] = @centre_line else panic("a centre line has two ends")
  (east, north) = (end.x - edge.x, end.y - edge.y)
  Offset {
    beyond: (point.x - edge.x) * east + (point.y - edge.y) * north,
    right: (point.x - edge.x) * north - (point.y - edge.y) * east,
    length: (east * east + north * north).isqrt(),
  }
}

fn Road.has(self, point: Xy) -> Bool {
  Offset { beyond, right, length } = @offset_of(point)
  beyond >= 0 and 2 * right.abs() <= @width * length
}

// Which way the traffic goes where a point lies on a road.
type Traffic = inward | outward

fn Road.traffic_at(self, point: Xy, drives_on: DrivingSide) -> Traffic? {
  Offset { beyond, right, .. } = @offset_of(point)
  if beyond < 0 or right == 0 { return none }
  if (right > 0) == (drives_on is :right) { :outward } else { :inward }
}

fn Figure.points(self, road: Road) -> Traffic {
  (ahead, _) = @locate(road.centre_line[1])
  (behind, _) = @locate(road.centre_line[0])
  if ahead > behind { :outward } else { :inward }
}

// Whether the statement would say or infer that a vehicle went back the way it came.
fn tells_of_u_turn(fitting: Fit, vehicle: Vehicle) -> Bool {
  from = fitting.values(Question { vehicle, topic: :from })
  fitting.values(Question { vehicle, topic: :manoeuvre }) == [:manoeuvre(:turning_back)]
    or (from.size == 1 and fitting.values(Question { vehicle, topic: :to }) == from)
}

// One vehicle's parts that guess neither at the oncoming side nor at a U-turn.
fn unassuming(fitting: Fit, vehicle: Vehicle) -> List<Part> {
  oncoming = Value.lane(:oncoming_side)
  open_lanes = [Topic.lane, :next_lane].filter(
    topic => fitting.values(Question { vehicle, topic }) != [oncoming]
  )
  may_turn_back = tells_of_u_turn(fitting, vehicle)
  fitting.parts(vehicle).filter(part => {
    open_lanes.all(topic => part.value(topic) != oncoming)
      and (may_turn_back or part.value(:from) != part.value(:to))
  })
}

// Whether a reader would see a vehicle against the traffic, though the statement doesn't say so.
fn is_misleading(site: Site, fitting: Fit, vehicle: Vehicle, shape: Figure) -> Bool {
  [from, to, manoeuvre, lane, next_lane] = [Topic.from, :to, :manoeuvre, :lane, :next_lane].map(
    topic => fitting.values(Question { vehicle, topic })
  ) else panic("there are five")
  if lane == [:lane(:oncoming_side)] or next_lane == [:lane(:oncoming_side)] { return false }

  site.junction.layout.roads().any(direction => {
    (drawn, id) = (road(site, direction), Value.road(direction))
    traffic = drawn.traffic_at(shape.centre, site.junction.drives_on) else return false
    if from != [id] and to != [id] { return false }
    if not from.has(id) { return to.has(id) and traffic is :inward }
    if not to.has(id) { return traffic is :outward }
    if not tells_of_u_turn(fitting, vehicle) and from == [id] { return traffic is :outward }
    not manoeuvre.has(:manoeuvre(:turning_back)) and traffic != shape.points(drawn)
  })
}

// Whether a figure has a part's heading and dent, and is touched within `leeway` cm of its place.
fn could_be(site: Site, part: Part, shape: Figure, contact: Xy, leeway: F64) -> Bool {
  at = on_map(site, part.body.pose.at)
  (x, y) = rotated(F64(at.x - contact.x), F64(at.y - contact.y), -site.rotation)
  shape.heading == site.bearing(part.body.pose.heading)
    and shape.is_touched_at(contact, part.body.zone)
    and max(x.abs(), y.abs()) < leeway + slack
}

// Whether a figure's centre is on a road that a part neither came from nor was bound for.
fn strays(site: Site, part: Part, shape: Figure) -> Bool {
  site.junction.layout.roads().any(direction => {
    road(site, direction).has(shape.centre)
      and not [part.value(:from), part.value(:to)].has(:road(direction))
  })
}

// Tries every pair of parts that doesn't guess at the oncoming side or at a U-turn.
fn expect_no_fair_position(junction: Junction, fitting: Fit) {
  (site, others) = (Site { junction }, unassuming(fitting, :other))
  for member in unassuming(fitting, :member) {
    for other in fit.paired([member], others).other {
      (pair, contact) = (
        Fit { member: [member], other: [other] },
        point_of_contact(site, Position { member, other }),
      )
      expect Vehicle.all.any(vehicle => {
        parts = pair.parts(vehicle)
        shape = figure(site, contact, parts[0], parts)
        is_misleading(site, pair, vehicle, shape) or strays(site, parts[0], shape)
      })
    }
  }
}

// Checks an account's sketch against all the rules, or else that no position could keep them.
// Returns whether there's a sketch. `leeway` is for `could_be`, and is usually half a lane.
fn expect_fair_sketch(site: Site, given: [Fact], leeway: F64 = 180.0) -> Bool {
  fitting = fit.fit(site.junction, given)
  drawn = diagram(site, fitting).sketch else {
    expect_no_fair_position(site.junction, fitting)
    return false
  }

  expect_touching(drawn, given)
  for (vehicle, shape) in [(Vehicle.member, drawn.member), (Vehicle.other, drawn.other)] {
    expect not is_misleading(site, fitting, vehicle, shape)
    expect unassuming(fitting, vehicle).any(part => {
      could_be(site, part, shape, drawn.contact, leeway) and not strays(site, part, shape)
    })
  }

  true
}

fn turned_at_random(junction: Junction, edit rng: random.Rng) -> Site {
  Site { junction, rotation: pick(edit rng, [0, 17, 90, 225]) }
}

test "no vehicle's centre is drawn on the oncoming half of its road, unless that's known of it" {
  set_time_limit(120s)
  junction = any_junction()
  var rng = random.new(17), sketched = 0
  for _ in 0..800 {
    site = turned_at_random(junction, edit rng)

    // One of these has a sweep a whole lane from the other vehicle. It's drawn shallow, which puts
    // the contact three quarters of the way across.
    if expect_fair_sketch(site, any_account(junction, edit rng), leeway: 270.0) { sketched += 1 }
  }

  expect sketched > 200
}

test "there's no sketch if every position is over a centre line" {
  junction = Junction { layout: :roundabout, drives_on: :right }
  fitting = fit.fit(
    junction,
    account(:member, :south, :going_straight, :front, :reversing)
      + account(:other, :north, :turning_right, :front_left),
  )

  expect not fitting.is_empty()
  expect diagram(Site { junction, rotation: each(0, 17, 225) }, fitting).sketch is none
  expect_no_fair_position(junction, fitting)
}

fn other_centre(junction: Junction, given: [Fact]) -> Xy {
  (sketch_of(Site { junction }, given) else panic("no sketch")).other.centre
}

test "a vehicle that's known to have used the oncoming side is drawn there" {
  given = account(:member, :west, :going_straight, :front)
    + account(:other, :east, :going_straight, :front)
    + [fact(:member, :place, :place(:after_junction)), fact(:member, :lane, :lane(:own_side))]
  expect other_centre(crossroads, given) == Xy { x: 760, y: 180 }
}

test "the far half of a vehicle's road is only for a U-turn that's known" {
  // The member has crossed the junction westward, and the other vehicle came from the west.
  given: List<Fact> = [
    fact(:member, :from, :road(:east)),
    fact(:member, :manoeuvre, :manoeuvre(:going_straight)),
    fact(:member, :lane, :lane(:own_side)),
    fact(:member, :place, :place(:after_junction)),
    fact(:other, :from, :road(:west)),
  ]

  centre = other_centre(crossroads, given + [fact(:other, :manoeuvre, :manoeuvre(:turning_back))])
  expect centre.x < -360 and centre.y < 0

  // Nor is it drawn pointing back the way it came, with its centre still in the junction.
  site = Site { junction: crossroads }
  for zone in [Zone.front, :front_left, :left, :rear_left, :rear] {
    expect sketch_of(site, given + [fact(:member, :touched, :zone(zone))]) is none
  }

  // A dent on the right needs no U-turn, since the two may have brushed as they passed.
  expect other_centre(crossroads, given).y > 0
  expect sketch_of(site, given.filter(it => it.question.topic is not :place)) is not none
}

test "a sketch can be explained without a U-turn that the statement leaves open" {
  set_time_limit(120s)
  site = Site { junction: any_junction() }
  var rng = random.new(18), open_u_turns = 0
  for _ in 0..100 {
    given = driven_collision(site.junction, edit rng)
      .filter(it => it.question.topic is not :manoeuvre and rng.chance(0.6))
    if not expect_fair_sketch(site, given) { continue }

    fitting = fit.fit(site.junction, given)
    open_u_turns += Vehicle.all.count(vehicle => {
      not tells_of_u_turn(fitting, vehicle)
        and fitting.parts(vehicle).any(part => part.value(:from) == part.value(:to))
    })
  }

  expect open_u_turns > 10
}

test "a vehicle is kept off the oncoming half of a road that it may have been bound for" {
  given = [fact(:member, :from, :road(:north)), fact(:other, :from, :road(:south))]
  centre = other_centre(Junction { layout: :roundabout, drives_on: :left }, given)
  expect centre.x < 720 or centre.y > 0
}

test "no vehicle's centre is drawn on a road that it neither came from nor was bound for" {
  set_time_limit(120s)
  junction = any_junction()
  var rng = random.new(19), sketched = 0
  for _ in 0..500 {
    site = turned_at_random(junction, edit rng)
    var given = any_account(junction, edit rng)
    if rng.chance(0.5) {
      // Any lane will do, since being on the oncoming side is no reason to be on a third road.
      question = Question { vehicle: pick(edit rng, Vehicle.all), topic: :lane }
      given.push(Fact { question, value: pick(edit rng, fit.options(junction, question)) })
    }

    if expect_fair_sketch(site, given) { sketched += 1 }
  }

  expect sketched > 100
}

test "a centre that's just past the kerb of its own road isn't taken to be on another" {
  given = account(:member, :east, :going_straight, :rear_left)
    + account(:other, :west, :moving_left, :rear_right)
  expect other_centre(Junction { layout: :t_junction, drives_on: :left }, given)
    == Xy { x: -992, y: -399 }
}

test "there's no sketch if every position is on a road that a vehicle didn't use" {
  junction = Junction { layout: :t_junction, drives_on: :left }
  fitting = fit.fit(
    junction,
    account(:member, :east, :going_straight, :left)
      + account(:other, :west, :turning_right, :rear_left),
  )

  expect not fitting.is_empty()
  expect diagram(Site { junction, rotation: each(0, 17, 225) }, fitting).sketch is none
  expect sketch_rules.why_none(junction, fitting).contains("neither came from nor was bound for")
  expect_no_fair_position(junction, fitting)
}

test "a vehicle that changes lanes in the junction, before a U-turn, is drawn on its own half" {
  site = Site { junction: Junction { layout: :wide_t_junction, drives_on: :left } }
  fitting = fit.fit(
    site.junction,
    account(:member, :west, :moving_left, :front_right)
      + account(:other, :south, :turning_left, :front)
      + [fact(:member, :to, :road(:west)), fact(:member, :place, :place(:in_junction))],
  )

  drawn = diagram(site, fitting).sketch else panic("no sketch")
  expect not is_misleading(site, fitting, :member, drawn.member)
}

test "a brush, a late change of lanes and a sweep are sketched by the same rules" {
  set_time_limit(120s)
  junction = any_junction()
  var rng = random.new(20), truths = List<List<Fact>>(), sketched = 0
  for _ in 0..100 {
    if has_narrow_road(junction) { truths.push(brush(junction, edit rng)) }
    if junction.layout is :roundabout { continue }
    truths.extend([late_lane_change(junction, edit rng), swept_mouth(junction, edit rng)])
  }

  for truth in truths {
    if expect_fair_sketch(turned_at_random(junction, edit rng), truth) { sketched += 1 }
  }

  expect 100 * sketched >= 95 * truths.size
}

test "a sweep is drawn only if nothing else can be" {
  site = Site { junction: crossroads }
  given = own_sides()
    + account(:member, :south, :turning_right, :front, :stopped)
    + account(:other, :west, :turning_right, :right)
  for (place, is_swept) in [(Place.before_junction, true), (Place.in_junction, false)] {
    drawn = sketch_of(site, given + [fact(:member, :place, :place(place))]) else panic("no sketch")
    expect (drawn.other.path else panic("no path")).has(Xy { x: 0, y: -360 }) == is_swept
  }
}
