// A statement's diagram: the junction, its roads and a sketch of the two vehicles.
import json { Json }
import ./compass { Direction, point_at }
import ./coordinates { half_lane_cm, on_body, on_map, point_of_contact, Xy }
import ./fit { Fit, Part, Position }
import ./junction { Junction }
import ./movements { Movement }
import ./site { Site }

// `centre_line` runs outward from the junction's edge.
pub data Road { id: Text, name: Text?, centre_line: List<Xy>, lanes_each_way: Int, width: Int }

// `heading` is a bearing in degrees. `outline` goes clockwise from the front left corner. There's a
// `path` only if a single lane movement fits.
pub data Figure { centre: Xy, heading: Int, outline: List<Xy>, path: List<Xy>? }

// One position that fits all the answers. Others may fit too.
pub data Sketch { contact: Xy, member: Figure, other: Figure }

pub data Diagram { junction: List<Xy>, island_radius: Int?, roads: List<Road>, sketch: Sketch? }
pub Diagram is Json { writes_null = true }

pub fn diagram(site: Site, fitting: Fit) -> Diagram {
  layout = site.junction.layout
  (x, y) = (layout.reach(:east), layout.reach(:north))
  corners = [(-x, y), (x, y), (x, -y), (-x, -y)].map(it => compass.point(it.0, it.1))
  Diagram {
    junction: corners.map(corner => on_map(site, corner)),
    island_radius: if layout is :roundabout { 2 * half_lane_cm } else { none },
    roads: layout.roads().map(direction => road(site, direction)),
    sketch: sketch(site, fitting),
  }
}

fn road(site: Site, direction: Direction) -> Road {
  layout = site.junction.layout
  far_end = movements.road_end(site.junction, direction) + 3  // room for a vehicle in the last cell
  Road {
    id: site.compass_point(direction).name,
    name: site.road_names.get(direction).map(name => Text(name)),
    centre_line: [layout.reach(direction), far_end].map(
      ahead => on_map(site, point_at(direction, ahead, 0))
    ),
    lanes_each_way: layout.lanes_each_way(direction),
    width: 4 * half_lane_cm * layout.lanes_each_way(direction),
  }
}

fn sketch(site: Site, fitting: Fit) -> Sketch? {
  (member, other) = try position(site.junction, fitting)
  contact = point_of_contact(site, Position { member, other })
  Sketch {
    contact,
    member: figure(site, contact, member, fitting.member),
    other: figure(site, contact, other, fitting.other),
  }
}

// A reader would hold a sweep against its driver, so one is drawn only if nothing else can be.
fn position(junction: Junction, fitting: Fit) -> (Part, Part)? {
  (member, other) = (assuming_no_u_turn(fitting.member), assuming_no_u_turn(fitting.other))
  in_lanes =
    fit.paired(member.filter(it => not it.is_sweeping()), other.filter(it => not it.is_sweeping()))
  clearest_fair(junction, in_lanes) else clearest_fair(junction, fit.paired(member, other))
}

fn clearest_fair(junction: Junction, parts: Fit) -> (Part, Part)? {
  clearest(parts, (member, other) => is_fairly_placed(junction, member, other))
}

// The parts that are fair to draw, less any U-turn that the statement leaves open.
fn assuming_no_u_turn(parts: [Part]) -> List<Part> {
  // A statement shows a U-turn by the manoeuvre, or by giving the same road twice.
  turned_back = parts.all(it => it.movement.manoeuvre is :turning_back)
    or parts.all(
      it => it.movement.from == parts[0].movement.from and it.movement.to == it.movement.from
    )
  fair_to_draw(parts).filter(part => turned_back or part.movement.from != part.movement.to)
}

fn clearest(parts: Fit, is_fair: fn(Part, Part) -> Bool) -> (Part, Part)? {
  // There are far fewer runs with one pose than there are parts, so it's those that are sorted.
  runs = parts.member.chunks_by(part => part.body.pose).sorted_by(run => awkwardness(run[0]))
  for run in runs {
    for member in run {
      partners = fit.paired([member], parts.other).other
        .sorted_by(part => (part.body.pose.at != member.body.pose.at, awkwardness(part)))
      if partners.first_where(part => is_fair(member, part)) is some(other) {
        return (member, other)
      }
    }
  }

  none
}

// What a sketch would have to guess: who was on the oncoming side, that a vehicle made a U-turn, or
// that one was over a centre line or on a road that it didn't use.
pub type Guess = side | u_turn | centre_line | unused_road

// This is only for a diagram that has no sketch.
pub fn why_no_sketch(junction: Junction, fitting: Fit) -> Guess {
  parts = fit.paired(fair_to_draw(fitting.member), fair_to_draw(fitting.other))
  if parts.is_empty() { return :side }
  if clearest_fair(junction, parts) is not none { return :u_turn }
  on_any_road =
    clearest(parts, (member, other) => not either_is(junction, member, other, is_over_centre_line))
  if on_any_road is none { :centre_line } else { :unused_road }
}

// Drawing a vehicle on the oncoming side would point a finger, so that's never a guess.
fn fair_to_draw(parts: [Part]) -> List<Part> {
  surely_from = parts.all(part => part.movement.lane is :oncoming_side)
  surely_to = parts.all(part => part.movement.next_lane is :oncoming_side)
  parts.filter(part => {
    (surely_from or part.movement.lane is not :oncoming_side)
      and (surely_to or part.movement.next_lane is not :oncoming_side)
  })
}

// A vehicle is placed by its dent, so its centre can lie where its path never goes.
fn is_fairly_placed(junction: Junction, member: Part, other: Part) -> Bool {
  not either_is(junction, member, other, is_over_centre_line)
    and not either_is(junction, member, other, is_on_unused_road)
}

// Tests each vehicle's centre. The plan is unrotated, so that rounding can't change the answer.
fn either_is(
  junction: Junction,
  member: Part,
  other: Part,
  is_misplaced: fn(Junction, Part, Xy) -> Bool,
) -> Bool {
  plan = Site { junction }
  contact = point_of_contact(plan, Position { member, other })
  [member, other].any(part => is_misplaced(junction, part, on_body(plan, contact, part.body, 0, 0)))
}

fn is_on_unused_road(junction: Junction, part: Part, centre: Xy) -> Bool {
  junction.layout.roads().any(road => {
    road != part.movement.from and road != part.movement.to and is_on_road(junction, centre, road)
  })
}

// Whether it's on the oncoming half of one of its roads, though its movement doesn't go there.
fn is_over_centre_line(junction: Junction, part: Part, centre: Xy) -> Bool {
  Movement { from, lane, manoeuvre, to, next_lane } = part.movement
  if lane is :oncoming_side or next_lane is :oncoming_side or manoeuvre is :turning_back {
    return false
  }

  // One that changes lanes before or after a U-turn still has a side of its own.
  is_past = part.place is :after_junction
  (arrives, leaves) = (from != to or not is_past, from != to or is_past)
  (arrives and is_on_oncoming_half(junction, centre, from, from.opposite()))
    or (leaves and is_on_oncoming_half(junction, centre, to, to))
}

// A point on the junction's edge or on a kerb counts, since rounding may put it over.
fn is_on_road(junction: Junction, at: Xy, road: Direction) -> Bool {
  at.toward(road) >= half_lane_cm * junction.layout.reach(road)
    and at.toward(road.turned(2)).abs() <= 2 * half_lane_cm * junction.layout.lanes_each_way(road)
}

// Whether a point of the plan is on a road, and past the centre line for traffic that goes one way
// along it. A point on the line or on the junction's edge counts, since rounding may put it over.
fn is_on_oncoming_half(junction: Junction, at: Xy, road: Direction, travel: Direction) -> Bool {
  kerb = travel.turned(2 * junction.kerb())
  at.toward(road) >= half_lane_cm * junction.layout.reach(road) and at.toward(kerb) <= 0
}

// The clearest picture has a vehicle point along its path, close to the junction.
fn awkwardness(part: Part) -> (Bool, Int) {
  pose = part.body.pose
  (pose.heading != pose.travel, pose.at.x.abs() + pose.at.y.abs())
}

fn figure(site: Site, contact: Xy, part: Part, possible: [Part]) -> Figure {
  body = part.body
  is_settled = possible.all(it => it.movement == part.movement)
  Figure {
    centre: on_body(site, contact, body, 0, 0),
    heading: site.bearing(body.pose.heading),
    outline: [(1, -1), (1, 1), (-1, 1), (-1, -1)].map(
      ((ahead, right)) => on_body(site, contact, body, ahead, right)
    ),
    path: if is_settled { path(site, part) } else { none },
  }
}

fn path(site: Site, part: Part) -> List<Xy> {
  tracks = movements.tracks(site.junction)
  track = tracks.first_where(it => it.movement == part.movement and it.poses.has(part.body.pose))
    else panic("every part comes from a track")
  track.path.map(point => on_map(site, point))
}
