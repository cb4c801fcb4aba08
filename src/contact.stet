// Whether two dents fit together. A vehicle is a rectangle, and two can touch only if the touched
// parts face each other and the vehicles' movement could have brought them together.
import ./compass { Direction, Eighths, Point, point }

// A part of a vehicle's body. `angle` is where it lies, clockwise from that vehicle's own heading.
pub table Zone | angle: Eighths {
  front        | 0
  front_right  | 1
  right        | 2
  rear_right   | 3
  rear         | 4
  rear_left    | 5
  left         | 6
  front_left   | 7
}

pub type Motion = forward | stopped | reversing

// How a vehicle lies on its path.
pub type Stance =
  | steady
  // It's steady on its own side of a narrow road, whose centre line lies in this direction.
  | beside_line(Direction)
  // It's part of the way through a turn, so its ends stick out from its path and move sideways.
  | swinging
  // It swings too, and has left its lanes to cross the mouth of the road that it's turning into.
  | sweeping(Mouth)

fn Stance.swings(self) -> Bool { self is :swinging | :sweeping(_) }

// The half of a road by which traffic enters the junction. It's toward `road` from the centre, and
// toward `side` from that road's centre line.
pub data Mouth { road: Direction, side: Direction }

// `at` is a point of a vehicle's path, `heading` is where it points, and `travel` is the way that
// its path goes there. Those two differ while it turns or moves across a lane.
pub data Pose { at: Point, heading: Direction, travel: Direction, stance: Stance = :steady }

// Where a vehicle can be touched. `leeway` is how far it extends from `at` along each axis.
pub data Reach { at: Point, leeway: Point, stance: Stance }

pub fn Pose.reach(self) -> Reach {
  Reach { at: @at, leeway: point(@travel.x.abs(), @travel.y.abs()), stance: @stance }
}

// Two paths that don't meet can still be close enough, if a vehicle on one of them swings.
fn Reach.overlaps(self, other: Reach) -> Bool {
  if not (@stance.swings() or other.stance.swings()) { return @at == other.at or @passes(other) }
  (x, y) = ((other.at.x - @at.x).abs(), (other.at.y - @at.y).abs())
  is_a_lane_each_way = x >= 2 and y >= 2  // That's over 5 m, which two vehicles can't span.
  x <= @leeway.x + other.leeway.x
    and y <= @leeway.y + other.leeway.y
    and not is_a_lane_each_way
    and @admits(other)
    and other.admits(self)
}

// A sweep reaches only a vehicle whose own lane takes it through that mouth. So one that's no
// farther in mustn't be just going past.
fn Reach.admits(self, other: Reach) -> Bool {
  :sweeping(Mouth { road, side }) = @stance else return true
  farther_in = other.at.toward(road) - @at.toward(road)
  is_going_past = (road.x == 0 or other.leeway.x == 0) and (road.y == 0 or other.leeway.y == 0)
  other.stance is not :sweeping(_)
    and other.at.toward(side) > 0
    and (farther_in > 0 or (farther_in == 0 and not is_going_past))
}

// Whether the two are abreast, with just a narrow road's centre line between them.
fn Reach.passes(self, other: Reach) -> Bool {
  @stance is :beside_line(way)
    and other.stance == :beside_line(way.opposite())
    and other.at.x - @at.x == 2 * way.x
    and other.at.y - @at.y == 2 * way.y
}

// Whether the other vehicle lies within 45° of the way that a surface faces.
fn Reach.looks_at(self, other: Reach, way: Direction) -> Bool {
  (x, y) = (other.at.x - @at.x, other.at.y - @at.y)
  way.x * x + way.y * y >= (way.x * y - way.y * x).abs()
}

// One vehicle at the moment of contact.
pub data Body { pose: Pose, motion: Motion, zone: Zone }

// A side faces one way, and a corner faces every way between its two sides.
fn Body.faces(self, direction: Direction) -> Bool {
  off = direction.seen_from(@pose.heading.turned(@zone.angle))
  off == 0 or (@zone.angle % 2 == 1 and off is 1 | 7)
}

// How a vehicle moves relative to a surface that it touches.
type Approach = still | toward | along | away

fn Body.approach(self, direction: Direction) -> Approach {
  moving = match @motion {
    :stopped => return :still
    :forward => @pose.travel
    :reversing => @pose.travel.opposite()
  }

  if @pose.stance.swings() and direction.seen_from(@pose.heading) is 2 | 6 { return :toward }
  match direction.seen_from(moving) {
    7 | 0 | 1 => :toward
    2 | 6 => :along
    else => :away
  }
}

// Speeds aren't known, so a vehicle can always catch up with one that's moving away.
table can_meet(one: Approach, other: Approach) -> Bool {
  :toward | _                => true
  _       | :toward          => true
  :along  | :along or :still => true  // a scrape
  :still  | :along           => true
  _       | _                => false
}

fn touch_across(one: Body, other: Body, direction: Direction) -> Bool {
  back = direction.opposite()
  one.faces(direction)
    and other.faces(back)
    and can_meet(one.approach(direction), other.approach(back))
}

fn reaches(one: Body, other: Body, direction: Direction) -> Bool {
  (here, there) = (one.pose.reach(), other.pose.reach())
  here.overlaps(there) and here.looks_at(there, direction)
}

// It's beside a centre line, and its dent is on the side that faces it, or on that side's corner.
spec fn Body.is_touched_at_line(self) -> Bool {
  @pose.stance is :beside_line(way) and match way.seen_from(@pose.heading) {
    2 => @zone is :front_right | :right | :rear_right
    6 => @zone is :front_left | :left | :rear_left
    else => true  // No track has the line ahead of a vehicle, or behind it.
  }
}

pub fn can_touch(one: Body, other: Body) -> Bool {
  // Two vehicles that are standing still don't collide.
  claim if result { one.motion is not :stopped or other.motion is not :stopped }

  // Two that point the same way can't both be touched on the left, or both on the right.
  claim if result and one.pose.heading == other.pose.heading and one.zone == other.zone {
    one.zone is not (:left | :right)
  }

  // They can't meet rear to rear if each is stopped or driving straight ahead.
  claim if result and one.zone is :rear and other.zone is :rear {
    [one, other].any(body => body.motion is :reversing or body.pose.travel != body.pose.heading)
  }

  // Two that keep to their lanes touch only where those lanes meet, or at a narrow road's centre
  // line.
  claim if result and not one.pose.stance.swings() and not other.pose.stance.swings() {
    one.pose.at == other.pose.at or (one.is_touched_at_line() and other.is_touched_at_line())
  }

  Direction.all.any(way => touch_across(one, other, way) and reaches(one, other, way))
}

// Sums up any number of bodies, so that one test tells whether any of them can be touched.
// It has a bit for each direction that one of them faces and way that it moves there.
pub type Surfaces { bits: u32 }

pub fn Surfaces.new() -> Surfaces { Surfaces { bits: 0 } }

pub fn Surfaces.add(edit self, body: Body) { @bits |= body.masks().offers }

// Adds those surfaces of the bodies `there` that are turned toward a vehicle `here`, and near it.
pub fn Surfaces.add_near(edit self, here: Reach, there: Reach, theirs: Surfaces) {
  // Most have nothing new to add, and that's the quickest thing to test.
  if (theirs.bits & ~@bits) == 0 or not there.overlaps(here) { return }
  for way in Direction.all {
    if there.looks_at(here, way) { @bits |= theirs.bits & every_approach(way) }
  }
}

pub fn Surfaces.meet(self, body: Body) -> Bool { (@bits & body.masks().accepts) != 0 }

// A body's own bits, and those of the bodies that it can touch.
data Masks { offers: u32 = 0, accepts: u32 = 0 }

fn bit(way: Direction, approach: Approach) -> u32 { u32(1) << (4 * way.eighths + Int(approach)) }

fn every_approach(way: Direction) -> u32 { u32(0b1111) << (4 * way.eighths) }

fn masks_of(body: Body) -> Masks {
  var masks = Masks {}
  for way in Direction.all.filter(it => body.faces(it)) {
    masks.offers |= bit(way, body.approach(way))
    for approach in Approach.all {
      if can_meet(body.approach(way), approach) { masks.accepts |= bit(way.opposite(), approach) }
    }
  }

  masks
}

const every_pose: List<Pose> = Direction.all.flat_map(heading => Direction.all.flat_map(travel => {
  [Stance.steady, :swinging].map(stance => Pose { at: compass.centre, heading, travel, stance })
}))

const every_body: List<Body> = every_pose.flat_map(pose => {
  Motion.all.flat_map(motion => Zone.all.map(zone => Body { pose, motion, zone }))
})

const every_mask: List<Masks> = every_body.map(masks_of)

fn Body.masks(self) -> Masks {
  directions = Int(@pose.heading) * Direction.all.size + Int(@pose.travel)
  pose_index = 2 * directions + (if @pose.stance.swings() { 1 } else { 0 })
  every_mask[(pose_index * Motion.all.size + Int(@motion)) * Zone.all.size + Int(@zone)]
}

fn Stance.turned(self, eighths: Eighths) -> Stance {
  match self {
    :beside_line(way) => :beside_line(way.turned(eighths))
    :sweeping(mouth) =>
      :sweeping(Mouth { road: mouth.road.turned(eighths), side: mouth.side.turned(eighths) })
    :steady | :swinging => self
  }
}

fn Body.turned(self, eighths: Eighths) -> Body {
  pose = Pose {
    ..@pose,
    heading: @pose.heading.turned(eighths),
    travel: @pose.travel.turned(eighths),
    stance: @pose.stance.turned(eighths),
  }

  Body { ..self, pose }
}

// Left and right belong to the vehicle, so turning both on the spot changes nothing. For two that
// reach each other from different points, those have to turn too, as they do in the next proof.
pub proof fn turning_changes_nothing(one: Body, other: Body, eighths: Eighths) {
  require meet_only_on_the_spot(one.pose, other.pose)
  claim can_touch(one.turned(eighths), other.turned(eighths)) == can_touch(one, other)

  // Before and after the turn, only the dents matter.
  on_the_spot(one, other)
  on_the_spot(one.turned(eighths), other.turned(eighths))
  prove dents_meet(one.turned(eighths), other.turned(eighths)) == dents_meet(one, other) by {
    turns_with_bodies(one, other, eighths)
  }
}

spec fn meet_only_on_the_spot(one: Pose, other: Pose) -> Bool {
  (one.at == other.at and one.stance is not :sweeping(_) and other.stance is not :sweeping(_))
    or (one.stance is :steady and not other.stance.swings())
    or (other.stance is :steady and not one.stance.swings())
}

spec fn dents_meet(one: Body, other: Body) -> Bool {
  any way: Direction { touch_across(one, other, way) }
}

proof fn on_the_spot(one: Body, other: Body) {
  require meet_only_on_the_spot(one.pose, other.pose)
  claim can_touch(one, other) == (one.pose.at == other.pose.at and dents_meet(one, other))
}

fn Body.moved_round(self) -> Body {
  var moved = @turned(2)
  moved.pose.at = Point { x: @pose.at.y, y: -@pose.at.x }
  moved
}

// Nor does a quarter turn of the whole plan.
pub proof fn moving_round_changes_nothing(one: Body, other: Body) {
  claim can_touch(one.moved_round(), other.moved_round()) == can_touch(one, other)

  prove every way: Direction {
    reaches(one.moved_round(), other.moved_round(), way.turned(2)) == reaches(one, other, way)
  } by {
    cases way
  }

  prove every way: Direction {
    touch_across(one.moved_round(), other.moved_round(), way)
      == touch_across(one.turned(2), other.turned(2), way)
  }

  turns_with_bodies(one, other, 2)
}

proof fn turns_with_bodies(one: Body, other: Body, eighths: Eighths) {
  claim every way: Direction {
    touch_across(one.turned(eighths), other.turned(eighths), way.turned(eighths))
      == touch_across(one, other, way)
  } by {
    turns_with_body(one, way, eighths)
    turns_with_body(other, way.opposite(), eighths)
    prove way.turned(eighths).opposite() == way.opposite().turned(eighths)
  }

  claim every way: Direction { way.turned(-eighths).turned(eighths) == way }
}

proof fn turns_with_body(body: Body, way: Direction, eighths: Eighths) {
  claim body.turned(eighths).faces(way.turned(eighths)) == body.faces(way)
  claim body.turned(eighths).approach(way.turned(eighths)) == body.approach(way)
}

// The member's vehicle and the other are judged alike.
pub proof fn neither_is_favoured(one: Body, other: Body) {
  claim can_touch(one, other) == can_touch(other, one)
}
