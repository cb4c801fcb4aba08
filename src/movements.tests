import ./examples { any_junction, junction_without_island }

fn path(junction: Junction, manoeuvre: Manoeuvre) -> List<(Int, Int)> {
  track = tracks(junction).first_where(track => {
    track.movement is Movement { from: :south, lane: :own_side, next_lane: :own_side, .. }
      and track.movement.manoeuvre == manoeuvre
  })

  (track else panic("no such track")).path.map(point => (point.x, point.y))
}

test "paths from the south, worked out by hand" {
  on_left = Junction { layout: :crossroads, drives_on: :left }
  expect path(on_left, :going_straight) == [(-1, -5), (-1, 5)]
  expect path(on_left, :turning_left) == [(-1, -5), (-1, -1), (-5, -1)]
  expect path(on_left, :turning_right) == [(-1, -5), (-1, -1), (1, 1), (5, 1)]
  expect path(on_left, :turning_back) == [(-1, -5), (-1, -1), (1, -1), (1, -5)]

  on_right = Junction { layout: :crossroads, drives_on: :right }
  expect path(on_right, :turning_right) == [(1, -5), (1, -1), (5, -1)]

  clockwise = Junction { layout: :roundabout, drives_on: :left }
  expect path(clockwise, :turning_right)
    == [(-1, -7), (-1, -3), (-3, -1), (-3, 1), (-1, 3), (1, 3), (3, 1), (7, 1)]
}

test "a turn may cut its corner by any amount" {
  turns = tracks(Junction { layout: :crossroads, drives_on: :left }).filter(track => {
    track.movement
      is Movement { from: :south, lane: :own_side, to: :east, next_lane: :own_side, .. }
  })

  expect turns.map(track => track.path.map(point => (point.x, point.y))) == [
    [(-1, -5), (-1, -1), (1, 1), (5, 1)],
    [(-1, -5), (-1, 1), (5, 1)],
    // These two sweep across the mouth of the road to the east.
    [(-1, -5), (-1, -2), (1, 0), (2, 0), (3, 1), (5, 1)],
    [(-1, -5), (-1, -2), (1, -1), (2, 0), (3, 1), (5, 1)],
  ]

  // The tighter one may already be turning as it crosses the first lane.
  expect turns[1].poses.any(
    pose => pose.at == Point { x: -1, y: 0 } and pose.heading is :north_east
  )
}

test "a turn ends at the far end of a lane that it names" {
  junction = any_junction()
  for Track { movement, path: points, .. } in tracks(junction) {
    if movement.manoeuvre is :moving_left | :moving_right { continue }
    exits = junction.lanes(movement.to).filter(it => it.lane == movement.next_lane)
    ends = exits.map(it => point_at(movement.to, road_end(junction, movement.to), it.right))
    expect ends.has(points[points.size - 1])
  }
}

// The far end of each lane of a road, from one kerb to the other. It goes by the road's width, and
// doesn't ask `lanes`, since it's here to find what that leaves out.
fn lane_ends(junction: Junction, road: Direction) -> List<Point> {
  each_way = junction.layout.lanes_each_way(road)
  List.filled_by(
    2 * each_way,
    at => point_at(road, road_end(junction, road), 2 * (at - each_way) + 1),
  )
}

test "a path leads from every lane to every lane that a vehicle can turn into" {
  junction = junction_without_island()
  joined = Set.of(tracks(junction).map(it => (it.path[0], it.path[it.path.size - 1])))
  for from in junction.layout.roads() {
    for to in junction.layout.roads() {
      for start in lane_ends(junction, from) {
        for end in lane_ends(junction, to) {
          // Straight across, a vehicle keeps to its lane. A U-turn needs two.
          is_in_line = start.x == end.x or start.y == end.y
          is_drivable = if to == from.opposite() { is_in_line } else { start != end }
          expect joined.has((start, end)) == is_drivable
        }
      }
    }
  }
}

test "a vehicle can cross any line between lanes, on either of its roads, wherever it's bound" {
  junction = junction_without_island()
  crossed = Set.of(tracks(junction).map(it => (it.movement.from, it.movement.to, it.path)))
  for from in junction.layout.roads() {
    for to in junction.layout.roads() {
      for one in lane_ends(junction, from) {
        for other in lane_ends(junction, from).filter(it => is_beside(one, it)) {
          expect crossed.has((from, to, [one, other.moved(from, -2)]))
          expect crossed.has((to, from, [one.moved(from, -2), other]))
        }
      }
    }
  }
}

fn is_beside(one: Point, other: Point) -> Bool {
  (one.x - other.x).abs() + (one.y - other.y).abs() == 2
}

test "no path leaves the junction, other than by its own two roads" {
  junction = any_junction()
  layout = junction.layout
  for Track { movement, poses, .. } in tracks(junction) {
    for Pose { at, travel, .. } in poses {
      expect layout.place(at, travel) is :in_junction or [movement.from, movement.to].any(road => {
        across = road.turned(2)
        at.x * road.x + at.y * road.y > 0
          and (at.x * across.x + at.y * across.y).abs() < 2 * layout.lanes_each_way(road)
      })
    }
  }
}

test "the side road of a T-junction has no way straight on" {
  from_side = tracks(Junction { layout: :t_junction, drives_on: each(DrivingSide.all) })
    .filter(track => track.movement.from is :south)
  expect from_side.any(track => track.movement.manoeuvre is :turning_left)
  expect not from_side.any(track => track.movement.manoeuvre is :going_straight)
}

test "the left lane is on the driver's left, whichever side they drive on" {
  junction = Junction { layout: :wide_crossroads, drives_on: each(DrivingSide.all) }
  changes = tracks(junction).map(track => track.movement).filter(movement => {
    movement is Movement { lane: :left_lane, next_lane: :right_lane, .. }
      and movement.manoeuvre is :moving_left | :moving_right
  })

  expect not changes.is_empty() and changes.all(movement => movement.manoeuvre is :moving_right)
}
