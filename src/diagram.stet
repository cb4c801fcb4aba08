// A statement's diagram: the junction, its roads and a sketch of the two vehicles.
// src/sketch_rules.stet chooses the position that's sketched.
import json { Json }
import ./compass { Direction, point_at }
import ./coordinates { half_lane_cm, on_body, on_map, point_of_contact, Xy }
import ./fit { Fit, Part }
import ./movements
import ./site { Site }
import ./sketch_rules

// `centre_line` runs outward from the junction's edge.
pub data Road { id: Text, name: Text?, centre_line: List<Xy>, lanes_each_way: Int, width: Int }

// `heading` is a bearing in degrees. `outline` goes clockwise from the front left corner. There's a
// `path` only if a single lane movement fits.
pub data Figure { centre: Xy, heading: Int, outline: List<Xy>, path: List<Xy>? }

// One position that fits all the answers. Others may fit too.
pub data Sketch { contact: Xy, member: Figure, other: Figure }

pub data Diagram { junction: List<Xy>, island_radius: Int?, roads: List<Road>, sketch: Sketch? }
pub Diagram is Json { writes_null = true }

pub fn diagram(site: Site, fitting: Fit) -> Diagram {
  layout = site.junction.layout
  (x, y) = (layout.reach(:east), layout.reach(:north))
  corners = [(-x, y), (x, y), (x, -y), (-x, -y)].map(it => compass.point(it.0, it.1))
  Diagram {
    junction: corners.map(corner => on_map(site, corner)),
    island_radius: if layout is :roundabout { 2 * half_lane_cm } else { none },
    roads: layout.roads().map(direction => road(site, direction)),
    sketch: sketch(site, fitting),
  }
}

fn road(site: Site, direction: Direction) -> Road {
  layout = site.junction.layout
  far_end = movements.road_end(site.junction, direction) + 3  // room for a vehicle in the last cell
  Road {
    id: site.compass_point(direction).name,
    name: site.road_names.get(direction).map(name => Text(name)),
    centre_line: [layout.reach(direction), far_end].map(
      ahead => on_map(site, point_at(direction, ahead, 0))
    ),
    lanes_each_way: layout.lanes_each_way(direction),
    width: 4 * half_lane_cm * layout.lanes_each_way(direction),
  }
}

fn sketch(site: Site, fitting: Fit) -> Sketch? {
  position = try sketch_rules.choose(site.junction, fitting)
  contact = point_of_contact(site, position)
  Sketch {
    contact,
    member: figure(site, contact, position.member, fitting.member),
    other: figure(site, contact, position.other, fitting.other),
  }
}

fn figure(site: Site, contact: Xy, part: Part, possible: [Part]) -> Figure {
  body = part.body
  is_settled = possible.all(it => it.movement == part.movement)
  Figure {
    centre: on_body(site, contact, body, 0, 0),
    heading: site.bearing(body.pose.heading),
    outline: [(1, -1), (1, 1), (-1, 1), (-1, -1)].map(
      ((ahead, right)) => on_body(site, contact, body, ahead, right)
    ),
    path: if is_settled { path(site, part) } else { none },
  }
}

fn path(site: Site, part: Part) -> List<Xy> {
  tracks = movements.tracks(site.junction)
  track = tracks.first_where(it => it.movement == part.movement and it.poses.has(part.body.pose))
    else panic("every part comes from a track")
  track.path.map(point => on_map(site, point))
}
