// The coordinates of a diagram, in centimetres east and north of the junction's centre.
import json { Json }
import ./compass { Direction, Point, point_at }
import ./contact { Body, Pose }
import ./facts { Vehicle }
import ./fit { Fit, Part }
import ./movements
import ./site { Site }

const half_lane_cm = 180
const half_length_cm = 220
const half_width_cm = 90

pub data Xy is Json { x: Int, y: Int }

// `centre_line` runs outward from the junction's edge.
pub data Road { id: Text, name: Text?, centre_line: List<Xy>, lanes_each_way: Int, width: Int }

// `heading` is a bearing in degrees. `outline` goes clockwise from the front left corner. There's a
// `path` only if a single lane movement fits.
pub data Figure { centre: Xy, heading: Int, outline: List<Xy>, path: List<Xy>? }

// One position that fits all the answers. Others may fit too.
pub data Sketch { contact: Xy, member: Figure, other: Figure }

pub data Diagram { junction: List<Xy>, island_radius: Int?, roads: List<Road>, sketch: Sketch? }
pub Diagram is Json { writes_null = true }

pub fn diagram(site: Site, fitting: Fit) -> Diagram {
  layout = site.junction.layout
  (x, y) = (layout.reach(:east), layout.reach(:north))
  corners = [(-x, y), (x, y), (x, -y), (-x, -y)].map(it => compass.point(it.0, it.1))
  Diagram {
    junction: corners.map(corner => on_map(site, corner)),
    island_radius: if layout is :roundabout { 2 * half_lane_cm } else { none },
    roads: layout.roads().map(direction => road(site, direction)),
    sketch: sketch(site, fitting),
  }
}

fn road(site: Site, direction: Direction) -> Road {
  layout = site.junction.layout
  far_end = movements.road_end(site.junction, direction) + 3  // room for a vehicle in the last cell
  Road {
    id: site.compass_point(direction).name,
    name: site.road_names.get(direction).map(name => Text(name)),
    centre_line: [layout.reach(direction), far_end].map(
      ahead => on_map(site, point_at(direction, ahead, 0))
    ),
    lanes_each_way: layout.lanes_each_way(direction),
    width: 4 * half_lane_cm * layout.lanes_each_way(direction),
  }
}

fn sketch(site: Site, fitting: Fit) -> Sketch? {
  drawable = fit.paired(fair_to_draw(fitting.member), fair_to_draw(fitting.other))
  member = try drawable.member.min_by(awkwardness)
  at = member.body.pose.at
  other = try fit.paired([member], drawable.other).other
    .min_by(part => (part.body.pose.at != at, awkwardness(part)))
  contact = midway(
    on_map(site, in_line_with(other.body.pose, at)),
    on_map(site, in_line_with(member.body.pose, other.body.pose.at)),
  )

  Sketch {
    contact,
    member: figure(site, contact, member, fitting.member),
    other: figure(site, contact, other, fitting.other),
  }
}

fn midway(one: Xy, other: Xy) -> Xy { Xy { x: (one.x + other.x) / 2, y: (one.y + other.y) / 2 } }

// A vehicle that keeps to a lane is touched in that lane, since it's the other that sticks out.
fn in_line_with(pose: Pose, at: Point) -> Point {
  match pose.travel {
    :north | :south => Point { x: pose.at.x, y: at.y }
    :east | :west => Point { x: at.x, y: pose.at.y }
    else => at
  }
}

// Drawing a vehicle on the oncoming side would point a finger, so that's never a guess.
fn fair_to_draw(parts: [Part]) -> List<Part> {
  surely_from = parts.all(part => part.movement.lane is :oncoming_side)
  surely_to = parts.all(part => part.movement.next_lane is :oncoming_side)
  parts.filter(part => {
    (surely_from or part.movement.lane is not :oncoming_side)
      and (surely_to or part.movement.next_lane is not :oncoming_side)
  })
}

// The clearest picture has a vehicle point along its path, close to the junction.
fn awkwardness(part: Part) -> (Bool, Int) {
  pose = part.body.pose
  (pose.heading != pose.travel, pose.at.x.abs() + pose.at.y.abs())
}

fn figure(site: Site, contact: Xy, part: Part, possible: [Part]) -> Figure {
  body = part.body
  is_settled = possible.all(it => it.movement == part.movement)
  Figure {
    centre: on_body(site, contact, body, 0, 0),
    heading: site.bearing(body.pose.heading),
    outline: [(1, -1), (1, 1), (-1, 1), (-1, -1)].map(
      ((ahead, right)) => on_body(site, contact, body, ahead, right)
    ),
    path: if is_settled { path(site, part) } else { none },
  }
}

fn path(site: Site, part: Part) -> List<Xy> {
  tracks = movements.tracks(site.junction)
  track = tracks.first_where(it => it.movement == part.movement and it.poses.has(part.body.pose))
    else panic("every part comes from a track")
  track.path.map(point => on_map(site, point))
}

// A point of a vehicle, in half lengths ahead of its centre and half widths to its right. The
// vehicle is placed so that the middle of its touched zone is on the point of contact.
fn on_body(site: Site, contact: Xy, body: Body, ahead: Int, right: Int) -> Xy {
  zone = Direction.north.turned(body.zone.angle)
  (x, y) = rotated(
    F64((right - zone.x) * half_width_cm),
    F64((ahead - zone.y) * half_length_cm),
    site.bearing(body.pose.heading),
  )

  Xy { x: contact.x + whole(x), y: contact.y + whole(y) }
}

fn on_map(site: Site, point: Point) -> Xy {
  (x, y) =
    rotated(F64(Int(point.x) * half_lane_cm), F64(Int(point.y) * half_lane_cm), site.rotation)
  Xy { x: whole(x), y: whole(y) }
}

// Turns a point clockwise about the origin.
fn rotated(x: F64, y: F64, degrees: Int) -> (F64, F64) {
  angle = F64(degrees).to_radians()
  (x * angle.cos() + y * angle.sin(), y * angle.cos() - x * angle.sin())
}

fn whole(cm: F64) -> Int {
  cm.round().to_int() else panic("a diagram is only metres wide")
}
