// Drives two rectangles along smooth paths until they touch, and says what each driver would
// truthfully answer. It works in metres, and mustn't use the program's own lanes, tracks or test of
// contact, since it's here to find what those leave out.
import math { pi }
import random { Rng }
import ./compass { Direction }
import ./contact { Motion, Zone }
import ./examples { account, any_junction, fact, junction_without_island, pick, swapped }
import ./facts { Fact, Side, Vehicle }
import ./fit
import ./junction { Junction, Lane, Place }
import ./movements { Manoeuvre, Movement }

const lane_width = 3.6
const half_length = 2.2
const half_width = 0.9
const road_length = 14.0  // how much of each road is driven

// How far a vehicle may be from the middle of its lane.
const wander = 0.3

data Vector { x: F64, y: F64 }

fn toward(direction: Direction) -> Vector { Vector { x: F64(direction.x), y: F64(direction.y) } }
fn Vector.times(self, n: F64) -> Vector { Vector { x: @x * n, y: @y * n } }
fn Vector.dot(self, other: Vector) -> F64 { @x * other.x + @y * other.y }
fn Vector.right(self) -> Vector { Vector { x: @y, y: -@x } }
fn Vector.unit(self) -> Vector { @times(1.0 / @dot(self).sqrt()) }
fn Vector.minus(self, other: Vector) -> Vector { @plus(other, -1.0) }

fn Vector.plus(self, other: Vector, times: F64) -> Vector {
  Vector { x: @x + other.x * times, y: @y + other.y * times }
}

fn Vector.turned(self, clockwise: F64) -> Vector {
  @times(clockwise.cos()).plus(@right(), clockwise.sin())
}

fn between(edit rng: Rng, low: F64, high: F64) -> F64 { low + rng.float() * (high - low) }

// Where a vehicle's centre is, and which way it points.
data Spot { at: Vector, heading: Vector }

fn spot(heading: Vector, ahead: F64, right: F64) -> Spot {
  Spot { at: heading.times(ahead).plus(heading.right(), right), heading }
}

// A path goes through each of its spots, by a straight line or an arc of an ellipse. `progress`
// counts the spots that have been passed.
fn along(path: [Spot], progress: F64) -> Spot {
  index = progress.floor().to_int_clamped(0, path.size - 2)
  (start, end, t) = (path[index], path[index + 1], progress - F64(index))
  chord = end.at.minus(start.at)
  sine = start.heading.dot(end.heading.right())
  if sine.abs() < 1e-9 { return Spot { ..start, at: start.at.plus(chord, t) } }

  // This is a rational Bézier curve, whose middle point is where the two headings cross.
  corner = start.heading.times(chord.dot(end.heading.right()) / sine)
  weight = ((1.0 + start.heading.dot(end.heading)) / 2.0).sqrt()
  (u, middle) = (1.0 - t, 2.0 * weight * t * (1.0 - t))
  offset = corner.times(middle).plus(chord, t * t).times(1.0 / (u * u + middle + t * t))
  heading =
    corner.times(weight * u * u).plus(chord, t * u).plus(chord.minus(corner), weight * t * t)
  Spot { at: start.at.plus(offset, 1.0), heading: heading.unit() }
}

fn kerb(junction: Junction) -> F64 {
  if junction.drives_on is :right { 1.0 } else { -1.0 }
}

// How far it is from the centre to where a road begins.
fn edge(junction: Junction, road: Direction) -> F64 {
  layout = junction.layout
  if layout is :roundabout { return 2.0 * lane_width }
  lane_width * F64(if road is :east | :west { layout.side_lanes } else { layout.main_lanes })
}

// A road's lanes from its driver's left to their right, with how far right each one's middle is.
fn lanes(junction: Junction, road: Direction) -> List<(Lane, F64)> {
  layout = junction.layout
  is_wide = (if road is :east | :west { layout.main_lanes } else { layout.side_lanes }) == 2
  match (junction.drives_on, is_wide) {
    (:left, false) => [(:own_side, -1.8), (:oncoming_side, 1.8)]
    (:right, false) => [(:oncoming_side, -1.8), (:own_side, 1.8)]
    (:left, true) => [
      (:left_lane, -5.4),
      (:right_lane, -1.8),
      (:oncoming_side, 1.8),
      (:oncoming_side, 5.4),
    ]
    (:right, true) => [
      (:oncoming_side, -5.4),
      (:oncoming_side, -1.8),
      (:left_lane, 1.8),
      (:right_lane, 5.4),
    ]
  }
}

// Where a road lies for a vehicle that comes from another.
fn side_of(road: Direction, from: Direction) -> Side {
  if road == from { return :same_road }
  right = toward(road).dot(toward(from).times(-1.0).right())
  if right > 0.5 { :right } else if right < -0.5 { :left } else { :ahead }
}

table manoeuvre_to(side: Side) -> Manoeuvre {
  :ahead     => :going_straight
  :left      => :turning_left
  :right     => :turning_right
  :same_road => :turning_back
}

data Route { movement: Movement, path: List<Spot> }

// Returns none if its choices don't make a way through the junction.
fn random_route(junction: Junction, edit rng: Rng) -> Route? {
  (from, to) = (pick(edit rng, junction.layout.roads()), pick(edit rng, junction.layout.roads()))
  if junction.layout is :roundabout { return round_the_island(junction, from, to, edit rng) }
  if rng.below(5) == 0 { return lane_change(junction, from, to, edit rng) }

  (lane, entry_middle) = pick(edit rng, lanes(junction, from))
  (next_lane, exit_middle) = pick(edit rng, lanes(junction, to))
  entry = entry_middle + between(edit rng, -wander, wander)
  exit = exit_middle + between(edit rng, -wander, wander)
  (inward, outward) = (toward(from).times(-1.0), toward(to))
  (near, far) = (edge(junction, from), edge(junction, to))
  manoeuvre = manoeuvre_to(side_of(to, from))

  var path: List<Spot> = [spot(inward, -near - road_length, entry)]
  match manoeuvre {
    :going_straight => {
      if entry_middle != exit_middle { return none }
      path.extend([spot(inward, -near, entry), spot(inward, far, entry)])
    }
    :turning_back => {
      if entry_middle == -exit_middle { return none }  // It would end in the lane that it's in.

      // A U-turn is two quarter turns, which meet at an apex inside the junction.
      (radius, start) = ((entry + exit).abs() / 2.0, between(edit rng, -near, near))
      apex = start + between(edit rng, lane_width / 2.0, radius)
      if apex > near - half_width { return none }
      across = inward.right().times(-entry - exit).unit()
      path.push(spot(inward, start, entry))
      path.push(Spot { ..spot(inward, apex, (entry - exit) / 2.0), heading: across })
      path.push(spot(outward, -start, exit))
    }
    else => {
      // A turn may be tight, or take all the room that there is between the junction's edges.
      crossing = spot(inward, 0.0, entry).at.plus(outward.right(), exit)
      (last_start, first_end) = (crossing.dot(inward) - 1.5, crossing.dot(outward) + 1.5)
      start = pick(edit rng, [-near, between(edit rng, -near, last_start)])
      end = pick(edit rng, [far, between(edit rng, first_end, far)])
      path.extend([spot(inward, start, entry), spot(outward, end, exit)])
    }
  }

  path.push(Spot { at: path[path.size - 1].at.plus(outward, road_length), heading: outward })
  Route { movement: Movement { from, lane, manoeuvre, to, next_lane }, path }
}

// The path is just the part during which the change is under way.
fn lane_change(junction: Junction, from: Direction, to: Direction, edit rng: Rng) -> Route? {
  length = between(edit rng, 7.0, 20.0)
  clear = between(edit rng, half_length, 5.0)
  (road, heading, start) = if side_of(to, from) is :ahead {
    (to, toward(to), between(edit rng, -road_length - length, road_length))
  } else if rng.below(2) == 0 {
    (from, toward(from).times(-1.0), -edge(junction, from) - clear - length)
  } else {
    (to, toward(to), edge(junction, to) + clear)
  }

  change_along(lanes(junction, road), from, to, Stretch { heading, start, length }, edit rng)
}

// It begins at `start` ahead of the junction's centre.
data Stretch { heading: Vector, start: F64, length: F64 }

fn change_along(
  across: [(Lane, F64)],
  from: Direction,
  to: Direction,
  stretch: Stretch,
  edit rng: Rng,
) -> Route? {
  Stretch { heading, start, length } = stretch
  (index, step) = (rng.below(across.size), pick(edit rng, [-1, 1]))
  ((lane, vacated), (next_lane, entered)) = (across[index], try across.get(index + step))
  slant = heading.times(length / 2.0).plus(heading.right(), entered - vacated).unit()
  manoeuvre: Manoeuvre = if step > 0 { :moving_right } else { :moving_left }
  Route {
    movement: Movement { from, lane, manoeuvre, to, next_lane },
    path: [
      spot(heading, start, vacated),
      Spot { ..spot(heading, start + length / 2.0, (vacated + entered) / 2.0), heading: slant },
      spot(heading, start + length, entered),
    ],
  }
}

// It joins and leaves the ring by arcs that curve toward the kerb.
fn round_the_island(junction: Junction, from: Direction, to: Direction, edit rng: Rng) -> Route {
  (side, radius) = (kerb(junction), between(edit rng, 2.0, 5.0))
  offset = lane_width / 2.0 + between(edit rng, -wander, wander)
  ring = 1.5 * lane_width + between(edit rng, -wander, wander)
  joins = ((offset + radius) / (ring + radius)).asin()
  straight = (ring + radius) * joins.cos()
  quarters = [1, 2, 3, 4].first_where(
    n => toward(from).turned(-side * F64(n) * pi / 2.0).dot(toward(to)) > 0.5
  ) else panic("the ring passes every road")

  inward = toward(from).times(-1.0)
  var path: List<Spot> =
    [straight + road_length, straight].map(it => spot(inward, -it, side * offset))
  for step in 0..=quarters {
    angle = joins + (F64(quarters) * pi / 2.0 - 2.0 * joins) * F64(step) / F64(quarters)
    outward = toward(from).turned(-side * angle)
    path.push(Spot { at: outward.times(ring), heading: outward.right().times(-side) })
  }

  path.extend([straight, straight + road_length].map(it => spot(toward(to), it, side * offset)))
  manoeuvre = manoeuvre_to(side_of(to, from))
  Route { movement: Movement { from, lane: :own_side, manoeuvre, to, next_lane: :own_side }, path }
}

// `speed` is in spots for each unit of time, and is negative if it reverses.
data Car { route: Route, start: F64, motion: Motion, speed: F64 }

table sign_of(motion: Motion) -> F64 {
  :forward   => 1.0
  :stopped   => 0.0
  :reversing => -1.0
}

fn random_car(junction: Junction, edit rng: Rng) -> Car {
  loop {
    return car_on(random_route(junction, edit rng) else continue, edit rng)
  }
}

fn car_on(take route: Route, edit rng: Rng) -> Car {
  motion = pick(edit rng, [Motion.forward, :forward, :stopped, :reversing])
  start = between(edit rng, 0.0, F64(route.path.size - 1))
  Car { route, start, motion, speed: sign_of(motion) * between(edit rng, 0.1, 1.0) }
}

fn Car.progress(self, time: F64) -> F64 { @start + @speed * time }
fn Car.spot(self, time: F64) -> Spot { along(@route.path, @progress(time)) }

fn Car.is_on_route(self, time: F64) -> Bool { 0.0 <= @progress(time) <= F64(@route.path.size - 1) }

// How far a vehicle extends from its centre in a direction.
fn Spot.extent(self, way: Vector) -> F64 {
  half_length * @heading.dot(way).abs() + half_width * @heading.right().dot(way).abs()
}

// The way that one of this vehicle's sides or ends faces, and how far beyond it the other lies.
data Gap { way: Vector, width: F64 }

fn Spot.gap_along(self, axis: Vector, other: Spot) -> Gap {
  apart = other.at.minus(@at).dot(axis)
  Gap {
    way: if apart > 0.0 { axis } else { axis.times(-1.0) },
    width: apart.abs() - @extent(axis) - other.extent(axis),
  }
}

fn Spot.gap_to(self, other: Spot) -> Gap {
  (lengthwise, sideways) = (@gap_along(@heading, other), @gap_along(@heading.right(), other))
  if lengthwise.width > sideways.width { lengthwise } else { sideways }
}

fn overlap(one: Spot, other: Spot) -> Bool {
  one.gap_to(other).width < 0.0 and other.gap_to(one).width < 0.0
}

// The moment at which they first touch, if they start apart and meet before either's route ends.
fn time_of_contact(one: Car, other: Car) -> F64? {
  if overlap(one.spot(0.0), other.spot(0.0)) { return none }
  var time = 0.0, step = 0.03
  while step > 1e-5 {
    if time > 1.0 or not one.is_on_route(time + step) or not other.is_on_route(time + step) {
      return none
    }

    if overlap(one.spot(time + step), other.spot(time + step)) { step /= 2.0 } else { time += step }
  }

  time
}

// The corner of `pointed` that's against a side or an end of `flat`. If they lie flush, that corner
// may stick out past it, so it's moved back to where they meet.
fn point_of_contact(flat: Spot, pointed: Spot) -> Vector {
  way = flat.gap_to(pointed).way
  var corner = pointed.at
  for (axis, half) in [(pointed.heading, half_length), (pointed.heading.right(), half_width)] {
    corner = corner.plus(axis, if axis.dot(way) > 0.0 { -half } else { half })
  }

  (out, reach) = (corner.minus(flat.at).dot(way.right()), flat.extent(way.right()))
  corner.plus(way.right(), out.clamp(-reach, reach) - out)
}

table zone_at(ahead: Int, right: Int) -> Zone {
  1 | 0 => :front
  1 | 1 => :front_right
  1 | _ => :front_left
  0 | 1 => :right
  0 | _ => :left
  _ | 0 => :rear
  _ | 1 => :rear_right
  _ | _ => :rear_left
}

// The dent of a vehicle that's pressed in a direction. It's a side or an end if that lies within
// 3° of flat against the other vehicle, and otherwise a corner.
fn Spot.zone_facing(self, way: Vector) -> Zone {
  zone_at(lean(@heading.dot(way)), lean(@heading.right().dot(way)))
}

fn lean(sine: F64) -> Int {
  if sine.abs() < 3.0.to_radians().sin() { 0 } else if sine > 0.0 { 1 } else { -1 }
}

fn Car.place_of(self, junction: Junction, point: Vector, time: F64) -> Place {
  road = junction.layout.roads().first_where(it => point.dot(toward(it)) > edge(junction, it))
    else return :in_junction
  is_leaving = match @route.movement.manoeuvre {
    :turning_back => @progress(time) > F64(@route.path.size - 1) / 2.0
    :moving_left | :moving_right => @route.path[0].heading.dot(toward(road)) > -0.5
    else => road != @route.movement.from
  }

  if is_leaving { :after_junction } else { :before_junction }
}

// `pressed` is the way that it faces the other vehicle, which came from `other_road`.
data Touch { time: F64, contact: Vector, pressed: Vector, other_road: Direction }

// Every answer but the place.
fn Car.answers(self, vehicle: Vehicle, dent: Zone, other_road: Direction) -> List<Fact> {
  Movement { from, lane, manoeuvre, to, next_lane } = @route.movement
  account(vehicle, from, manoeuvre, dent, @motion) + [
    fact(vehicle, :other_side, :side(side_of(other_road, from))),
    fact(vehicle, :to, :road(to)),
    fact(vehicle, :lane, :lane(lane)),
    fact(vehicle, :next_lane, :lane(next_lane)),
  ]
}

fn Car.account(self, junction: Junction, vehicle: Vehicle, touch: Touch) -> List<Fact> {
  stands = @spot(touch.time)
  var truth = @answers(vehicle, stands.zone_facing(touch.pressed), touch.other_road)

  // If the junction's edge runs between the vehicle's middle and its dent, neither answer is false.
  place = @place_of(junction, touch.contact, touch.time)
  if place == @place_of(junction, stands.at, touch.time) {
    truth.push(fact(vehicle, :place, :place(place)))
  }

  truth
}

// How each of two vehicles is touched, if they meet.
fn touches(cars: [Car]) -> List<Touch>? {
  time = try time_of_contact(cars[0], cars[1])
  spots = cars.map(car => car.spot(time))
  flat = if spots[0].gap_to(spots[1]).width > spots[1].gap_to(spots[0]).width { 0 } else { 1 }
  way = spots[flat].gap_to(spots[1 - flat]).way
  contact = point_of_contact(spots[flat], spots[1 - flat])
  [0, 1].map(at => Touch {
    time,
    contact,
    pressed: if at == flat { way } else { way.times(-1.0) },
    other_road: cars[1 - at].route.movement.from,
  })
}

// The member drives the first of the two.
fn accounts(junction: Junction, cars: [Car], touched: [Touch]) -> List<Fact> {
  Vehicle.all.flat_map(
    vehicle => cars[Int(vehicle)].account(junction, vehicle, touched[Int(vehicle)])
  )
}

// A collision, as the answer to every question that has just one true answer.
pub fn driven_collision(junction: Junction, edit rng: Rng) -> List<Fact> {
  loop {
    cars = [random_car(junction, edit rng), random_car(junction, edit rng)]
    return accounts(junction, cars, touches(cars) else continue)
  }
}

// If a whole true account fits, so does any part of it, and nothing false can be inferred from one.
test "the true account of a driven collision always fits" {
  set_time_limit(120s)
  junction = any_junction()
  var rng = random.new(1), told = Set<Fact>()
  for _ in 0..4000 {
    truth = driven_collision(junction, edit rng)
    expect fit.can_fit(junction, truth)
    told.extend(truth)
  }

  // Between them, these collisions give every answer that the layout offers, and no other.
  offered = facts.all_questions.flat_map(
    question => fit.options(junction, question).map(value => Fact { question, value })
  )
  expect told == Set.of(offered)
}

// Whether a vehicle that's changing lanes touches a stopped one with the side that it's moving away
// from. That's the graze by an end that swings wide, which README.md has under Limits.
fn Car.grazes(self, touch: Touch, other: Car) -> Bool {
  trailing: Zone = match (@route.movement.manoeuvre, @motion) {
    (:moving_left, :forward) | (:moving_right, :reversing) => :right
    (:moving_right, :forward) | (:moving_left, :reversing) => :left
    else => return false
  }

  other.motion is :stopped and @spot(touch.time).zone_facing(touch.pressed) == trailing
}

// The member is touched inside the junction, as they change lanes on their way to any road.
pub fn late_lane_change(junction: Junction, edit rng: Rng) -> List<Fact> {
  loop {
    (from, to) = (pick(edit rng, junction.layout.roads()), pick(edit rng, junction.layout.roads()))
    length = between(edit rng, 7.0, 20.0)
    end = between(edit rng, -edge(junction, from), edge(junction, from) - half_length)
    stretch = Stretch { heading: toward(from).times(-1.0), start: end - length, length }
    route = change_along(lanes(junction, from), from, to, stretch, edit rng) else continue
    cars = [car_on(route, edit rng), random_car(junction, edit rng)]
    touched = touches(cars) else continue
    if cars[0].place_of(junction, touched[0].contact, touched[0].time) is :in_junction
        and not cars[0].grazes(touched[0], cars[1]) {
      return accounts(junction, cars, touched)
    }
  }
}

// Either of the two may be the member, who tells it all.
fn expect_true_accounts_fit(junction: Junction, collide: fn(edit Rng) -> List<Fact>) {
  var rng = random.new(1)
  for _ in 0..500 {
    truth = collide(edit rng)
    expect fit.can_fit(junction, truth) and fit.can_fit(junction, swapped(truth))
  }
}

test "a change of lanes that carries on inside the junction always fits" {
  set_time_limit(120s)
  junction = junction_without_island()
  expect_true_accounts_fit(junction, rng => late_lane_change(junction, edit rng))
}

// The member comes along a narrow road, and brushes a vehicle that's leaving by it, each on its own
// side. It's the mirrors that meet, so a driver may place the dent anywhere along that side.
pub fn brush(junction: Junction, edit rng: Rng) -> List<Fact> {
  loop {
    cars = [random_car(junction, edit rng), random_car(junction, edit rng)]
    (coming, going) = (cars[0].route.movement, cars[1].route.movement)
    if going.to != coming.from
        or coming.lane is not :own_side
        or going.next_lane is not :own_side
        or [coming, going].any(it => it.manoeuvre is :moving_left | :moving_right)
        or cars.all(car => car.motion is :stopped) {
      continue
    }

    pass_inside = junction.layout is not :roundabout
      and [coming, going].all(it => it.manoeuvre is :going_straight)
    places: List<Place> = if pass_inside and rng.chance(0.5) {
      [:in_junction, :in_junction]
    } else {
      [:before_junction, :after_junction]
    }

    return Vehicle.all.flat_map(vehicle => {
      at = Int(vehicle)
      dent = zone_at(pick(edit rng, [1, 0, -1]), lean(-kerb(junction)))
      cars[at].answers(vehicle, dent, cars[1 - at].route.movement.from)
        + [fact(vehicle, :place, :place(places[at]))]
    })
  }
}

pub fn has_narrow_road(junction: Junction) -> Bool { junction.layout.side_lanes == 1 }

test "a brush between oncoming vehicles on a narrow road always fits" {
  set_time_limit(120s)
  junction = any_junction()
  if has_narrow_road(junction) {
    expect_true_accounts_fit(junction, rng => brush(junction, edit rng))
  }
}

// A short stretch of a turn between own sides, as it crosses the mouth of the road that it's bound
// for. It may point anywhere from the way that it came in to a little past the way out.
fn across_the_mouth(junction: Junction, edit rng: Rng) -> Route? {
  movement = (try random_route(junction, edit rng)).movement
  Movement { from, lane, manoeuvre, to, next_lane } = movement
  if manoeuvre is not (:turning_left | :turning_right) or [lane, next_lane].has(:oncoming_side) {
    return none
  }

  turned = between(edit rng, 0.0, 105.0).to_radians()
  heading =
    toward(from).times(-1.0).turned(if manoeuvre is :turning_right { turned } else { -turned })
  ahead = edge(junction, to) + between(edit rng, -lane_width, lane_width / 2.0)
  right = -kerb(junction) * between(edit rng, -1.0, half_road(junction, to))
  at = spot(toward(to), ahead, right).at
  Route { movement, path: [-1.0, 1.0].map(it => Spot { at: at.plus(heading, it), heading }) }
}

fn half_road(junction: Junction, road: Direction) -> F64 {
  lane_width * F64(lanes(junction, road).size / 2)
}

// How far a point is from the junction, if it's in line with the half of a road that leads in.
fn depth_in_mouth(junction: Junction, road: Direction, point: Vector) -> F64? {
  over_line = -kerb(junction) * point.dot(toward(road).right())
  if over_line > 0.0 { point.dot(toward(road)) - edge(junction, road) } else { none }
}

// Whether a vehicle keeps off the kerbs, and within half a lane of the junction where it's over the
// centre line of the road that it's bound for.
fn Spot.only_sweeps(self, junction: Junction, road: Direction) -> Bool {
  [(1.0, 1.0), (1.0, -1.0), (-1.0, 1.0), (-1.0, -1.0)].all(((ahead, right)) => {
    corner = @at.plus(@heading, ahead * half_length).plus(@heading.right(), right * half_width)
    depth = depth_in_mouth(junction, road, corner) else 0.0
    is_on_main_road = corner.dot(toward(road)) <= edge(junction, road)
    depth <= lane_width / 2.0
      and (is_on_main_road or corner.dot(toward(road).right()).abs() <= half_road(junction, road))
  })
}

// The member is in the mouth of a road, or has their nose just out of it, when they're touched by a
// vehicle that sweeps across it. Both give their place by the dent, even at the junction's edge.
pub fn swept_mouth(junction: Junction, edit rng: Rng) -> List<Fact> {
  loop {
    turning = car_on(across_the_mouth(junction, edit rng) else continue, edit rng)
    (cars, road) = ([random_car(junction, edit rng), turning], turning.route.movement.to)
    touched = touches(cars) else continue
    Touch { time, contact, .. } = touched[0]
    depth = depth_in_mouth(junction, road, contact) else continue
    behind_line = depth_in_mouth(junction, road, cars[0].spot(time).at) else continue
    if cars[0].grazes(touched[0], turning) { continue }
    if behind_line > 0.0
        and depth.abs() <= lane_width / 2.0
        and turning.spot(time).only_sweeps(junction, road) {
      return accounts(junction, cars, touched) + Vehicle.all.map(vehicle => {
        fact(vehicle, :place, :place(cars[Int(vehicle)].place_of(junction, contact, time)))
      })
    }
  }
}

test "a contact with a vehicle that sweeps across the mouth of a road always fits" {
  set_time_limit(120s)
  junction = junction_without_island()
  expect_true_accounts_fit(junction, rng => swept_mouth(junction, edit rng))
}
