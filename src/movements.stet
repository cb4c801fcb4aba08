// Every way through a junction, worked out from its roads and lanes. Movements that break the
// rules of the road are included, since the service doesn't judge who was right.
import ./compass { Direction, Point, point_at }
import ./contact { Mouth, Pose, Stance }
import ./junction { DrivingSide, Junction, Lane, LanePosition, Layout }

pub type Manoeuvre =
  | going_straight
  | turning_left
  | turning_right
  | turning_back
  | moving_left
  | moving_right

// `lane` is the lane before the manoeuvre, and `next_lane` is the one after it.
pub data Movement {
  from: Direction,
  lane: Lane,
  manoeuvre: Manoeuvre,
  to: Direction,
  next_lane: Lane,
} where from.is_square() and to.is_square()

// One way to drive a movement. `path` has its corners, and `poses` are where it could be touched,
// apart from those that an earlier track of the same movement has.
pub data Track { movement: Movement, path: List<Point>, poses: List<Pose> }

// Every path but a sweep's is made of legs, which are straight stretches from cell to cell of a
// grid whose cells are one lane wide. Square legs and diagonal ones take turns, and a diagonal one
// of no length is a tight turn.
data Leg { travel: Direction, cells: Int }

fn leg(travel: Direction, cells: Int) -> Leg { Leg { travel, cells } }

// Each road is this many cells long, from the junction's edge.
const road_cells = 2

fn follow(junction: Junction, movement: Movement, start: Point, legs: [Leg]) -> Track {
  var track = Track { movement, path: [start], poses: [] }, at = start
  for index, stretch in legs {
    poses = if stretch.travel.is_square() {
      turns = [index - 1, index + 1].filter_map(it => legs.get(it)?.travel)
      poses_in_lane(junction, movement, at, stretch)
        + poses_turning_early_or_late(junction.layout, at, stretch, turns)
    } else {
      poses_on_diagonal(at, stretch, legs[index - 1].travel, legs[index + 1].travel)
    }

    track.poses.append(poses)
    at = at.moved(stretch.travel, 2 * stretch.cells)
    track.path.push(at)
  }

  track.path.dedup()
  track
}

// There's one in the middle of each cell of a square leg.
fn poses_in_lane(junction: Junction, movement: Movement, start: Point, stretch: Leg) -> List<Pose> {
  Leg { travel, cells } = stretch
  List.filled_by(cells + 1, cell => {
    at = start.moved(travel, 2 * cell)
    Pose { at, heading: travel, travel, stance: stance_in_lane(junction, movement, at, travel) }
  })
}

// Between two cells inside the junction, a vehicle may begin a turn early or finish one late.
// `turns` has the directions of the diagonals at this square leg's ends.
fn poses_turning_early_or_late(
  layout: Layout,
  start: Point,
  stretch: Leg,
  turns: [Direction],
) -> List<Pose> {
  Leg { travel, cells } = stretch
  between_cells = List.filled_by(cells, cell => start.moved(travel, 2 * cell + 1))
  between_cells.filter(at => layout.place(at, travel) is :in_junction).flat_map(at => {
    turns.flat_map(turn => [travel, turn].map(heading => Pose {
      at,
      heading,
      travel: turn,
      stance: :swinging,
    }))
  })
}

// Diagonals also cross at the corners of cells, so there are poses there too. At each point, a
// vehicle may have any amount still to make of its turn from the direction `before` to `after`.
fn poses_on_diagonal(
  start: Point,
  stretch: Leg,
  before: Direction,
  after: Direction,
) -> List<Pose> {
  Leg { travel, cells } = stretch
  var headings: List<Direction> = [travel, before]
  headings.push_unique(after)
  List.filled_by(2 * cells + 1, step => start.moved(travel, step)).flat_map(at => {
    headings.map(heading => {
      // One that slides across a lane with its heading unchanged stays square to the road.
      is_sliding = before == after and heading != travel
      Pose { at, heading, travel, stance: if is_sliding { :steady } else { :swinging } }
    })
  })
}

// A narrow road's centre line carries on over the junction for those that go straight across it.
fn stance_in_lane(junction: Junction, movement: Movement, at: Point, travel: Direction) -> Stance {
  layout = junction.layout
  has_line = layout.place(at, travel) is not :in_junction
    or (movement.manoeuvre is :going_straight and layout is not :roundabout)
  kerb = travel.turned(2 * junction.kerb())
  if has_line and layout.is_narrow_along(travel) and at.toward(kerb) > 0 {
    :beside_line(kerb.opposite())
  } else {
    :steady
  }
}

// The number of cells from the first one inside the junction to the one that's `ahead` of its
// centre.
fn cells_to(junction: Junction, road: Direction, ahead: Int) -> Int {
  (junction.layout.reach(road) - 1 + ahead) / 2
}

// How far a road's last cell is from the centre.
pub fn road_end(junction: Junction, road: Direction) -> Int {
  junction.layout.reach(road) - 1 + 2 * road_cells
}

table manoeuvre_of(exit: compass.Eighths) -> Manoeuvre {
  0     => :going_straight
  1..=3 => :turning_right
  4     => :turning_back
  5..=7 => :turning_left
}

// The ways from one lane into a lane of some road, apart from changes of lane.
fn through_legs(
  junction: Junction,
  movement: Movement,
  entry: LanePosition,
  exit: LanePosition,
) -> List<List<Leg>> {
  Movement { from, to, .. } = movement
  heading = from.opposite()
  if junction.layout is :roundabout { return [roundabout_legs(junction, heading, to)] }

  if to == heading {
    return if entry == exit { [[leg(heading, road_end(junction, from))]] } else { [] }
  }

  if to == from {
    across = -exit.right - entry.right
    if across == 0 { return [] }  // It would end in the lane that it's in.
    side = across.sign()
    return List.filled_by(junction.layout.reach(from), row => [
      leg(heading, road_cells + row),
      leg(heading.turned(side), 0),
      leg(heading.turned(2 * side), across.abs() / 2),
      leg(heading.turned(3 * side), 0),
      leg(to, road_cells + row),
    ])
  }

  // A turn cuts across the corner where its two lanes meet, by any amount that the junction has
  // room for. The widest cut comes first.
  side = if movement.manoeuvre is :turning_right { 1 } else { -1 }
  before = cells_to(junction, from, -side * exit.right)
  after = cells_to(junction, to, -side * entry.right)
  var ways = List<List<Leg>>()
  for cut in reverse 0..min(before, after) + 1 {
    ways.push([
      leg(heading, road_cells + before - cut),
      leg(heading.turned(side), cut),
      leg(to, road_cells + after - cut),
    ])
  }

  ways
}

// The ring is an octagon, and a road leaves from the end of each of its diagonal sides.
fn roundabout_legs(junction: Junction, heading: Direction, to: Direction) -> List<Leg> {
  kerb = junction.kerb()
  var diagonal = heading.turned(kerb)
  var legs: List<Leg> = [leg(heading, road_cells), leg(diagonal, 1)]
  while diagonal.turned(kerb) != to {
    legs.push(leg(diagonal.turned(-kerb), 1))
    diagonal = diagonal.turned(-2 * kerb)
    legs.push(leg(diagonal, 1))
  }

  legs + [leg(to, road_cells)]
}

const tracks_by_junction: List<List<List<Track>>> = Layout.all.map(layout => {
  DrivingSide.all.map(drives_on => derived_tracks(Junction { layout, drives_on }))
})

pub fn tracks(junction: Junction) -> [Track] {
  tracks_by_junction[Int(junction.layout)][Int(junction.drives_on)]
}

fn derived_tracks(junction: Junction) -> List<Track> {
  var found = List<Track>()
  for from in junction.layout.roads() {
    for to in junction.layout.roads() {
      found.append(through_tracks(junction, from, to))
      found.append(lane_change_tracks(junction, from, to))
    }
  }

  found
}

fn through_tracks(junction: Junction, from: Direction, to: Direction) -> List<Track> {
  heading = from.opposite()
  manoeuvre = manoeuvre_of(to.seen_from(heading))
  var found = List<Track>(), seen = Map<Movement, Set<Pose>>()
  for entry in junction.lanes(from) {
    start = point_at(heading, -road_end(junction, from), entry.right)
    for exit in junction.lanes(to) {
      movement = Movement { from, lane: entry.lane, manoeuvre, to, next_lane: exit.lane }
      edit earlier = seen.get_or_insert(movement, Set())
      for legs in through_legs(junction, movement, entry, exit) {
        var track = follow(junction, movement, start, legs)
        track.poses.retain(pose => not earlier.has(pose))
        earlier.extend(track.poses)
        found.push(track)
      }

      found.append(sweep_tracks(junction, movement, entry, exit))
    }
  }

  found
}

// A turn between own sides may sweep across the mouth of the road that it turns into. There's a
// track for each depth, from the centre line to the middle of the farthest lane. Its path leaves
// the grid, so it's given by its points and not by legs.
fn sweep_tracks(
  junction: Junction,
  movement: Movement,
  entry: LanePosition,
  exit: LanePosition,
) -> List<Track> {
  Movement { from, lane, manoeuvre, to, next_lane } = movement
  layout = junction.layout
  is_turn = manoeuvre is :turning_left | :turning_right and layout is not :roundabout
  if not is_turn or lane is :oncoming_side or next_lane is :oncoming_side { return [] }

  (inward, edge) = (from.opposite(), layout.reach(to))
  travel = inward.turned(if manoeuvre is :turning_right { 1 } else { -1 })
  stance = Stance.sweeping(Mouth { road: to, side: to.turned(-2 * junction.kerb()) })
  List.filled_by(2 * layout.lanes_each_way(to), depth => {
    right = -depth * junction.kerb()
    path: List<Point> = [
      point_at(inward, -road_end(junction, from), entry.right),
      point_at(inward, -layout.reach(from), entry.right),
      point_at(to, edge - 1, right),
      point_at(to, edge, 0),
      point_at(to, edge + 1, exit.right),
      point_at(to, road_end(junction, to), exit.right),
    ]

    // It may be touched just inside the junction, or as it leaves.
    poses = [edge - 1, edge].flat_map(ahead => {
      [travel, inward, to].map(heading => Pose {
        at: point_at(to, ahead, right),
        heading,
        travel,
        stance,
      })
    })

    Track { movement, path, poses }
  })
}

// A vehicle can change lanes on either road, and inside the junction until it turns.
fn lane_change_tracks(junction: Junction, from: Direction, to: Direction) -> List<Track> {
  // Only one that's going straight over can carry on past the junction's far edge.
  rows = road_cells + junction.layout.reach(from) - (if to == from.opposite() { 0 } else { 1 })

  // Each start has a road, the vehicle's heading along it, and how far ahead of the centre it is.
  var starts =
    List.filled_by(rows, row => (from, from.opposite(), 2 * row - road_end(junction, from)))
  starts.push((to, to, road_end(junction, to) - 2))

  var found = List<Track>()
  for (road, heading, ahead) in starts {
    for vacated in junction.lanes(road) {
      for entered in junction.lanes(road) {
        side = (entered.right - vacated.right) / 2
        if side.abs() != 1 { continue }
        manoeuvre: Manoeuvre = if side > 0 { :moving_right } else { :moving_left }
        movement = Movement { from, lane: vacated.lane, manoeuvre, to, next_lane: entered.lane }
        legs = [leg(heading, 0), leg(heading.turned(side), 1), leg(heading, 0)]
        var track = follow(junction, movement, point_at(heading, ahead, vacated.right), legs)
        track.poses.retain(pose => pose.travel != heading)  // It was touched as it moved across.
        found.push(track)
      }
    }
  }

  found
}
