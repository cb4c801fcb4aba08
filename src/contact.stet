// Whether two dents fit together. A vehicle is a rectangle, and two can touch only if the touched
// parts face each other and the vehicles' movement could have brought them together.
// `can_touch` is the rule. The parts have the faster form that the search uses, and the proofs that
// it favours no direction and neither vehicle.
import ./compass { Direction, Eighths, Point, point }

part contact/surfaces, contact/symmetry

// A part of a vehicle's body. `angle` is where it lies, clockwise from that vehicle's own heading.
pub table Zone | angle: Eighths {
  front        | 0
  front_right  | 1
  right        | 2
  rear_right   | 3
  rear         | 4
  rear_left    | 5
  left         | 6
  front_left   | 7
}

pub type Motion = forward | stopped | reversing

// How a vehicle lies on its path.
pub type Stance =
  | steady
  // It's steady on its own side of a narrow road, whose centre line lies in this direction.
  | beside_line(Direction)
  // It's part of the way through a turn, so its ends stick out from its path and move sideways.
  | swinging
  // It swings too, and has left its lanes to cross the mouth of the road that it's turning into.
  | sweeping(Mouth)

fn Stance.swings(self) -> Bool { self is :swinging | :sweeping(_) }

// The half of a road by which traffic enters the junction. It's toward `road` from the centre, and
// toward `side` from that road's centre line.
pub data Mouth { road: Direction, side: Direction }

// `at` is a point of a vehicle's path, `heading` is where it points, and `travel` is the way that
// its path goes there. Those two differ while it turns or moves across a lane.
pub data Pose { at: Point, heading: Direction, travel: Direction, stance: Stance = :steady }

// Where a vehicle can be touched. `leeway` is how far it extends from `at` along each axis.
pub data Reach { at: Point, leeway: Point, stance: Stance }

pub fn Pose.reach(self) -> Reach {
  Reach { at: @at, leeway: leeway_along(@travel), stance: @stance }
}

// A vehicle extends half a lane along its path, both ahead and behind.
fn leeway_along(travel: Direction) -> Point { point(travel.x.abs(), travel.y.abs()) }

// Whether two vehicles are near enough to touch. That depends on how each lies on its path.
fn Reach.overlaps(self, other: Reach) -> Bool {
  match (@stance, other.stance) {
    (:sweeping(_), :sweeping(_)) => false
    (:sweeping(mouth), _) => @sweeps_over(other, mouth)
    (_, :sweeping(mouth)) => other.sweeps_over(self, mouth)
    (:swinging, _) | (_, :swinging) => @is_within_swing(other)
    else => @at == other.at or @is_across_line_from(other)  // Both keep to their lanes.
  }
}

// Two paths that don't meet can still be close enough, if a vehicle on one of them swings.
fn Reach.is_within_swing(self, other: Reach) -> Bool {
  (x, y) = ((other.at.x - @at.x).abs(), (other.at.y - @at.y).abs())
  is_a_lane_each_way = x >= 2 and y >= 2  // That's over 5 m, which two vehicles can't span.
  x <= @leeway.x + other.leeway.x and y <= @leeway.y + other.leeway.y and not is_a_lane_each_way
}

// A sweep reaches only a vehicle that's using the mouth. That one is on the mouth's side of the
// centre line, and either farther up its road than the sweep is, or level with the sweep. One
// that's level but driving at right angles to that road is just going past the end of it.
fn Reach.sweeps_over(self, other: Reach, mouth: Mouth) -> Bool {
  farther_up = other.at.toward(mouth.road) - @at.toward(mouth.road)
  is_at_right_angles = other.leeway == leeway_along(mouth.road.turned(2))
  @is_within_swing(other)
    and other.at.toward(mouth.side) > 0
    and (farther_up > 0 or (farther_up == 0 and not is_at_right_angles))
}

// Whether the two are abreast, with just a narrow road's centre line between them.
fn Reach.is_across_line_from(self, other: Reach) -> Bool {
  @stance is :beside_line(way)
    and other.stance == :beside_line(way.opposite())
    and other.at.x - @at.x == 2 * way.x
    and other.at.y - @at.y == 2 * way.y
}

// Whether the other vehicle lies within 45° of the way that a surface faces.
fn Reach.looks_at(self, other: Reach, way: Direction) -> Bool {
  (x, y) = (other.at.x - @at.x, other.at.y - @at.y)
  way.x * x + way.y * y >= (way.x * y - way.y * x).abs()
}

// One vehicle at the moment of contact.
pub data Body { pose: Pose, motion: Motion, zone: Zone }

// A side faces one way, and a corner faces every way between its two sides.
fn Body.faces(self, direction: Direction) -> Bool {
  off = direction.seen_from(@pose.heading.turned(@zone.angle))
  off == 0 or (@zone.angle % 2 == 1 and off is 1 | 7)
}

// How a vehicle moves relative to a surface that it touches.
type Approach = still | toward | along | away

fn Body.approach(self, direction: Direction) -> Approach {
  moving = match @motion {
    :stopped => return :still
    :forward => @pose.travel
    :reversing => @pose.travel.opposite()
  }

  if @pose.stance.swings() and direction.seen_from(@pose.heading) is 2 | 6 { return :toward }
  match direction.seen_from(moving) {
    7 | 0 | 1 => :toward
    2 | 6 => :along
    else => :away
  }
}

// Speeds aren't known, so a vehicle can always catch up with one that's moving away.
table can_meet(one: Approach, other: Approach) -> Bool {
  :toward | _                => true
  _       | :toward          => true
  :along  | :along or :still => true  // a scrape
  :still  | :along           => true
  _       | _                => false
}

fn touch_across(one: Body, other: Body, direction: Direction) -> Bool {
  back = direction.opposite()
  one.faces(direction)
    and other.faces(back)
    and can_meet(one.approach(direction), other.approach(back))
}

fn reaches(one: Body, other: Body, direction: Direction) -> Bool {
  (here, there) = (one.pose.reach(), other.pose.reach())
  here.overlaps(there) and here.looks_at(there, direction)
}

// It's beside a centre line, and its dent is on the side that faces it, or on that side's corner.
spec fn Body.is_touched_at_line(self) -> Bool {
  @pose.stance is :beside_line(way) and match way.seen_from(@pose.heading) {
    2 => @zone is :front_right | :right | :rear_right
    6 => @zone is :front_left | :left | :rear_left
    else => true  // No track has the line ahead of a vehicle, or behind it.
  }
}

pub fn can_touch(one: Body, other: Body) -> Bool {
  // Two vehicles that are standing still don't collide.
  claim if result { one.motion is not :stopped or other.motion is not :stopped }

  // Two that point the same way can't both be touched on the left, or both on the right.
  claim if result and one.pose.heading == other.pose.heading and one.zone == other.zone {
    one.zone is not (:left | :right)
  }

  // They can't meet rear to rear if each is stopped or driving straight ahead.
  claim if result and one.zone is :rear and other.zone is :rear {
    [one, other].any(body => body.motion is :reversing or body.pose.travel != body.pose.heading)
  }

  // Two that keep to their lanes touch only where those lanes meet, or at a narrow road's centre
  // line.
  claim if result and not one.pose.stance.swings() and not other.pose.stance.swings() {
    one.pose.at == other.pose.at or (one.is_touched_at_line() and other.is_touched_at_line())
  }

  Direction.all.any(way => touch_across(one, other, way) and reaches(one, other, way))
}
