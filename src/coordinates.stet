// Where things lie on a diagram, in centimetres east and north of the junction's centre.
import json { Json }
import ./compass { Direction, Point }
import ./contact { Body, Pose }
import ./facts { Vehicle }
import ./fit { Part, Position }
import ./site { Site }

pub const half_lane_cm = 180
const half_length_cm = 220
const half_width_cm = 90

pub data Xy is Json { x: Int, y: Int }

pub fn Xy.toward(self, direction: Direction) -> Int { @x * direction.x + @y * direction.y }

// It's halfway between the points that the two vehicles reach. But a sweep is drawn shallow, by
// moving it halfway again toward the vehicle that's sweeping out of the junction, so that a dent on
// that one's side leaves its centre inside.
pub fn point_of_contact(site: Site, position: Position) -> Xy {
  between = midway(reached_by(site, position, :member), reached_by(site, position, :other))
  sweeper = Vehicle.all.first_where(it => is_sweeping_out(position.part(it))) else return between
  midway(between, reached_by(site, position, sweeper))
}

fn is_sweeping_out(part: Part) -> Bool { part.is_sweeping() and part.place is :after_junction }

// A vehicle's own point, brought into line with the other's lane if that one keeps to it.
fn reached_by(site: Site, position: Position, vehicle: Vehicle) -> Xy {
  (own, other) = (position.part(vehicle), position.part(vehicle.counterpart()))
  on_map(site, in_line_with(other.body.pose, own.body.pose.at))
}

// A vehicle that keeps to a lane is touched in that lane, since it's the other that sticks out.
fn in_line_with(pose: Pose, at: Point) -> Point {
  match pose.travel {
    :north | :south => Point { x: pose.at.x, y: at.y }
    :east | :west => Point { x: at.x, y: pose.at.y }
    else => at
  }
}

fn midway(one: Xy, other: Xy) -> Xy { Xy { x: (one.x + other.x) / 2, y: (one.y + other.y) / 2 } }

// A point of a vehicle, in half lengths ahead of its centre and half widths to its right. The
// vehicle is placed so that the middle of its touched zone is on the point of contact.
pub fn on_body(site: Site, contact: Xy, body: Body, ahead: Int, right: Int) -> Xy {
  zone = Direction.north.turned(body.zone.angle)
  (x, y) = rotated(
    F64((right - zone.x) * half_width_cm),
    F64((ahead - zone.y) * half_length_cm),
    site.bearing(body.pose.heading),
  )

  Xy { x: contact.x + whole(x), y: contact.y + whole(y) }
}

pub fn on_map(site: Site, point: Point) -> Xy {
  (x, y) =
    rotated(F64(Int(point.x) * half_lane_cm), F64(Int(point.y) * half_lane_cm), site.rotation)
  Xy { x: whole(x), y: whole(y) }
}

// Turns a point clockwise about the origin.
pub fn rotated(x: F64, y: F64, degrees: Int) -> (F64, F64) {
  angle = F64(degrees).to_radians()
  (x * angle.cos() + y * angle.sin(), y * angle.cos() - x * angle.sin())
}

fn whole(cm: F64) -> Int {
  cm.round().to_int() else panic("a diagram is only metres wide")
}
