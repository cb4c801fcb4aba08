import random
import ./examples { account, any_junction, crossroads, fact, own_sides, pick }
import ./facts { all_questions }
import ./junction { DrivingSide, Lane, Layout }

test "crossing paths: the dent has to be on the side that the other came from" {
  other = account(:other, :east, :going_straight, :front)
  expect can_fit(crossroads, account(:member, :south, :going_straight, :right) + other)
  expect not can_fit(crossroads, account(:member, :south, :going_straight, :left) + other)

  // Coming the other way, the same vehicle is on the member's left.
  expect can_fit(crossroads, account(:member, :north, :going_straight, :left) + other)
  expect not can_fit(crossroads, account(:member, :north, :going_straight, :right) + other)
}

test "everyday collisions fit" {
  (member, other) = each(
    // a shunt while waiting to turn
    (
      account(:member, :west, :turning_right, :rear, :stopped),
      account(:other, :west, :going_straight, :front),
    ),
    // rolling back in a queue
    (
      account(:member, :west, :going_straight, :front, :stopped),
      account(:other, :west, :going_straight, :rear, :reversing),
    ),
    // turning across oncoming traffic
    (
      account(:member, :west, :turning_right, :left),
      account(:other, :east, :going_straight, :front),
    ),
    (
      account(:member, :west, :turning_right, :front),
      account(:other, :east, :going_straight, :front),
    ),
    // pulling out of the side road
    (
      account(:member, :south, :turning_left, :front_right),
      account(:other, :east, :going_straight, :front_left),
    ),
    // overtaking a vehicle that turns
    (
      account(:member, :west, :turning_right, :right),
      account(:other, :west, :going_straight, :front_left),
    ),
    // cutting the corner
    (
      account(:member, :south, :turning_left, :front_right, :stopped),
      account(:other, :west, :turning_right, :right),
    ),
    // a sideswipe
    (
      account(:member, :west, :moving_right, :right),
      account(:other, :west, :going_straight, :left),
    ),
    // a U-turn
    (
      account(:member, :west, :turning_back, :left),
      account(:other, :east, :going_straight, :front),
    ),
  )

  layout = each(Layout.all.filter(it => it is not :roundabout))
  expect can_fit(Junction { layout, drives_on: :left }, member + other)
}

test "which paths meet on a roundabout depends on which way its traffic goes" {
  // Going clockwise, these two use opposite quarters of the ring.
  given =
    account(:member, :south, :turning_left, :right) + account(:other, :north, :turning_left, :front)
  expect not can_fit(Junction { layout: :roundabout, drives_on: :left }, given)
  expect can_fit(Junction { layout: :roundabout, drives_on: :right }, given)
}

test "of two that meet head on, one is over the centre line" {
  head_on = account(:member, :south, :going_straight, :front)
    + account(:other, :north, :going_straight, :front)
  found = fit(crossroads, head_on + [fact(:member, :lane, :lane(:own_side))])
  expect found.values(Question { vehicle: :other, topic: :lane }) == [:lane(:oncoming_side)]
}

test "a vehicle on the oncoming side of a wide road may be in either of its lanes" {
  // It turns out of the side road into the nearest lane, where traffic comes toward it.
  junction = Junction { layout: :wide_t_junction, drives_on: :left }
  given = account(:member, :east, :going_straight, :front, :stopped)
    + account(:other, :south, :turning_right, :front)
    + [fact(:member, :place, :place(:before_junction))]
  expect fit(junction, given)
    .values(Question { vehicle: :member, topic: :lane })
    .has(:lane(:left_lane))
}

test "a U-turn may begin or end on the oncoming side" {
  junction = Junction { layout: :wide_crossroads, drives_on: :left }
  on_oncoming_side = fact(:other, each(Topic.lane, :next_lane), :lane(:oncoming_side))
  expect can_fit(junction, account(:other, :west, :turning_back, :front) + [on_oncoming_side])
}

test "a vehicle may change lanes on its way to make a U-turn" {
  junction = Junction { layout: :wide_crossroads, drives_on: :left }
  given =
    account(:member, :west, :moving_right, :right) + account(:other, :west, :going_straight, :left)
  expect can_fit(junction, given + [fact(:member, :to, :road(:west))])
}

test "two vehicles that turn past each other can touch, though their paths don't meet" {
  junction = Junction { layout: :wide_t_junction, drives_on: :right }
  given = account(:member, :south, :turning_left, :left)
    + account(:other, :west, :turning_right, :front_left)
    + [
      fact(:member, :lane, :lane(:own_side)),
      fact(:member, :next_lane, :lane(:left_lane)),
      fact(:member, :place, :place(:in_junction)),
      fact(:other, :lane, :lane(:left_lane)),
      fact(:other, :place, :place(:in_junction)),
    ]

  expect fit(junction, given)
    .values(Question { vehicle: :other, topic: :next_lane })
    .has(:lane(:own_side))
}

test "a turning vehicle doesn't reach traffic that's a whole lane away" {
  given = own_sides() + account(:member, :south, :turning_left, each(Zone.all))
  for zone in Zone.all {
    // This one goes round the opposite corner.
    expect not can_fit(crossroads, given + account(:other, :north, :turning_left, zone))

    // This one goes along the far side of the road that it came from, where they can only brush.
    passing = given + account(:other, :north, :going_straight, zone)
    for vehicle in Vehicle.all {
      expect not can_fit(crossroads, passing + [fact(vehicle, :place, :place(:in_junction))])
    }

    // This one comes out of the road that it turns into, and is out of its reach beyond that mouth.
    emerging = given + account(:other, :west, :going_straight, zone)
    expect not can_fit(crossroads, emerging + [fact(:other, :place, :place(:after_junction))])
    expect not can_fit(crossroads, emerging + [fact(:member, :place, :place(:before_junction))])
  }
}

test "a sweep doesn't reach traffic that's going past the mouth, or leaving by its own side" {
  junction = Junction { layout: :t_junction, drives_on: :left }
  turning = own_sides() + account(:other, :west, :turning_right, each(Zone.all))
  gone_past = account(:member, :east, :going_straight, each(Zone.all))
  places = [
    fact(:member, :place, :place(:after_junction)),
    fact(:other, :place, :place(:in_junction)),
  ]
  expect not can_fit(junction, turning + gone_past + places)

  pulling_out = own_sides() + account(:other, :south, :turning_right, :front)
  expect fit(junction, pulling_out + account(:member, :west, :going_straight, :right))
      .values(Question { vehicle: :member, topic: :place })
    == [:place(:in_junction)]
}

test "a vehicle that changes lanes isn't scraped on the side that it's moving away from" {
  junction = Junction { layout: :wide_crossroads, drives_on: each(:left, :right) }
  member = account(:member, :west, :moving_right, each(:front_left, :left, :rear_left))
  expect not can_fit(junction, member + account(:other, :west, :going_straight, :right))
}

test "oncoming vehicles on their own sides touch only with the parts that face the centre line" {
  (drives_on, facing) = each<(DrivingSide, List<Zone>)>(
    (:left, [:front_right, :right, :rear_right]),
    (:right, [:front_left, :left, :rear_left]),
  )

  for one in Zone.all {
    for other in Zone.all {
      given = account(:member, :west, :going_straight, one)
        + account(:other, :east, :going_straight, other)
      expect can_fit(Junction { layout: :t_junction, drives_on }, given + own_sides())
        == (facing.has(one) and facing.has(other))
    }
  }
}

test "a vehicle that cuts the corner touches the front of one that waits, and not its rear" {
  waiting = own_sides() + [fact(:member, :place, :place(:before_junction))]
  layout: Layout = each(:t_junction, :crossroads)
  for (dent, other_dent) in [
    (Zone.front_right, Zone.front_right),
    (:front_right, :right),
    (:front, :front_right),
  ] {
    given = account(:member, :south, :turning_right, dent, :stopped)
      + account(:other, :west, :turning_right, other_dent)
    expect can_fit(Junction { layout, drives_on: :left }, waiting + given)
  }

  on_the_right = account(:member, :south, :turning_left, :front_left, :stopped)
    + account(:other, :east, :turning_left, :front_left)
  expect can_fit(Junction { layout, drives_on: :right }, waiting + on_the_right)

  from_behind = account(:member, :south, :going_straight, :rear, :stopped)
    + account(:other, :west, :turning_right, :front)
  expect not can_fit(crossroads, waiting + from_behind)
}

fn in_lane(vehicle: Vehicle, lane: Lane) -> List<Fact> {
  [Topic.lane, :next_lane].map(topic => fact(vehicle, topic, :lane(lane)))
}

test "other vehicles that keep to different lanes don't touch" {
  (layout, lane, other_from, other_lane) = each<(Layout, Lane, Direction, Lane)>(
    (:wide_t_junction, :left_lane, :west, :right_lane),
    (:wide_t_junction, :right_lane, :east, :right_lane),
    (:t_junction, :own_side, :west, :oncoming_side),
    (:t_junction, :oncoming_side, :east, :oncoming_side),
  )

  given = in_lane(:member, lane)
    + in_lane(:other, other_lane)
    + Vehicle.all.map(vehicle => fact(vehicle, :manoeuvre, :manoeuvre(:going_straight)))
    + [fact(:member, :from, :road(:west)), fact(:other, :from, :road(other_from))]
  expect not can_fit(Junction { layout, drives_on: each(:left, :right) }, given)
}

fn every_part(junction: Junction) -> List<Part> { candidates(junction, [], :member) }

// Up to `count` facts, each of which is true of some part, though they may not fit together.
fn random_facts(parts: [Part], count: Int, edit rng: random.Rng) -> List<Fact> {
  (member, other) = (pick(edit rng, parts), pick(edit rng, parts))
  var questions = copy all_questions
  rng.shuffle(edit questions)
  questions.first_items(count).map(question => {
    part = if question.vehicle is :member { member } else { other }
    Fact { question, value: part.value(question.topic) }
  })
}

// The side on which the second road lies for a vehicle that comes from the first, by the sign of
// a cross product.
fn plain_side(own: Direction, other: Direction) -> Side {
  if own == other { return :same_road }
  cross = own.x * other.y - own.y * other.x
  if cross > 0 { :right } else if cross < 0 { :left } else { :ahead }
}

// Tries every pair of parts that are within a lane's width of each other.
fn plain_pairing(junction: Junction, parts: [Part], others: [Part]) -> List<Part> {
  var partners = Map<(Direction, Side, compass.Point), Set<Body>>()
  for Part { movement, body, other_side, .. } in others {
    partners.get_or_insert((movement.from, other_side, body.pose.at), Set()).add(body)
  }

  // Many movements share a body, and it's tried just once for them all.
  var starts = Set.of(parts.map(part => (part.movement.from, part.other_side, part.body)))
  starts.retain(((from, other_side, own)) => {
    at = own.pose.at
    for road in junction.layout.roads().filter(it => plain_side(from, it) == other_side) {
      for x in at.x - 2..=at.x + 2 {
        for y in at.y - 2..=at.y + 2 {
          there = partners.get((road, plain_side(road, from), compass.Point { x, y })) else continue
          if there.any(body => contact.can_touch(own, body)) { return true }
        }
      }
    }

    false
  })

  parts.filter(part => starts.has((part.movement.from, part.other_side, part.body)))
}

fn plain_fit(junction: Junction, parts: [Part], given: [Fact]) -> Fit {
  [member, other] = Vehicle.all.map(vehicle => {
    own = given.filter(it => it.question.vehicle == vehicle)
    parts.filter(part => own.all(it => part.value(it.question.topic) == it.value))
  }) else panic("there are two vehicles")

  Fit {
    member: plain_pairing(junction, member, other),
    other: plain_pairing(junction, other, member),
  }
}

test "it keeps just the parts that a search of every pair keeps" {
  set_time_limit(5m)
  junction = any_junction()
  parts = every_part(junction)
  var rng = random.new(7)
  for count in [2, 3, 4, 4, 5, 5, 6, 6, 7, 8, 10] {
    given = random_facts(parts, count, edit rng)
    expect fit(junction, given) == plain_fit(junction, parts, given)
  }
}

// A quarter turn of the plan, and its image in a mirror that runs from north to south.
fn turned(value: Value) -> Value {
  if value is :road(road) { :road(road.turned(2)) } else { value }
}

fn mirrored(value: Value) -> Value {
  match value {
    :road(road) => :road(Direction.north.turned(-road.eighths))
    :zone(zone) => :zone(Zone.all[(8 - zone.angle) % 8])
    :side(:left) => :side(:right)
    :side(:right) => :side(:left)
    :lane(:left_lane) => :lane(:right_lane)
    :lane(:right_lane) => :lane(:left_lane)
    :manoeuvre(:turning_left) => :manoeuvre(:turning_right)
    :manoeuvre(:turning_right) => :manoeuvre(:turning_left)
    :manoeuvre(:moving_left) => :manoeuvre(:moving_right)
    :manoeuvre(:moving_right) => :manoeuvre(:moving_left)
    else => value
  }
}

fn expect_same_conclusions(junction: Junction, image: Junction, change: fn(Value) -> Value) {
  parts = every_part(junction)
  var rng = random.new(11)
  for count in [2, 3, 4, 4, 5, 5, 6, 6, 7, 8] {
    given = random_facts(parts, count, edit rng)
    found = fit(junction, given)
    found_in_image = fit(image, given.map(it => Fact { ..it, value: change(it.value) }))
    for question in all_questions {
      expect Set.of(found.values(question).map(value => change(value)))
        == Set.of(found_in_image.values(question))
    }
  }
}

test "moving every vehicle round by one road changes no conclusion" {
  layout: Layout = each(:crossroads, :wide_crossroads, :roundabout)
  junction = Junction { layout, drives_on: each(:left, :right) }
  expect_same_conclusions(junction, junction, turned)
}

test "driving on the right is the mirror image of driving on the left" {
  layout = each(Layout.all)
  expect_same_conclusions(
    Junction { layout, drives_on: :left },
    Junction { layout, drives_on: :right },
    mirrored,
  )
}
