import ./examples { any_junction }

fn path(junction: Junction, manoeuvre: Manoeuvre) -> List<(Int, Int)> {
  track = tracks(junction).first_where(track => {
    track.movement is Movement { from: :south, lane: :own_side, next_lane: :own_side, .. }
      and track.movement.manoeuvre == manoeuvre
  })

  (track else panic("no such track")).path.map(point => (point.x, point.y))
}

test "paths from the south, worked out by hand" {
  on_left = Junction { layout: :crossroads, drives_on: :left }
  expect path(on_left, :going_straight) == [(-1, -5), (-1, 5)]
  expect path(on_left, :turning_left) == [(-1, -5), (-1, -1), (-5, -1)]
  expect path(on_left, :turning_right) == [(-1, -5), (-1, -1), (1, 1), (5, 1)]
  expect path(on_left, :turning_back) == [(-1, -5), (-1, -1), (1, -1), (1, -5)]

  on_right = Junction { layout: :crossroads, drives_on: :right }
  expect path(on_right, :turning_right) == [(1, -5), (1, -1), (5, -1)]

  clockwise = Junction { layout: :roundabout, drives_on: :left }
  expect path(clockwise, :turning_right)
    == [(-1, -7), (-1, -3), (-3, -1), (-3, 1), (-1, 3), (1, 3), (3, 1), (7, 1)]
}

test "a turn may cut its corner by any amount" {
  turns = tracks(Junction { layout: :crossroads, drives_on: :left }).filter(track => {
    track.movement
      is Movement { from: :south, lane: :own_side, to: :east, next_lane: :own_side, .. }
  })

  expect turns.map(track => track.path.map(point => (point.x, point.y)))
    == [[(-1, -5), (-1, -1), (1, 1), (5, 1)], [(-1, -5), (-1, 1), (5, 1)]]

  // The tighter one may already be turning as it crosses the first lane.
  expect turns[1].poses.any(
    pose => pose.at == Point { x: -1, y: 0 } and pose.heading is :north_east
  )
}

test "a turn ends at the far end of the lane that it names" {
  junction = any_junction()
  for Track { movement, path: points, .. } in tracks(junction) {
    if movement.manoeuvre is :moving_left | :moving_right { continue }
    exit = junction.lanes(movement.to).first_where(it => it.lane == movement.next_lane)
    end = exit.map(it => point_at(movement.to, road_end(junction, movement.to), it.right))
    expect points.last() == end
  }
}

test "no path leaves the road" {
  junction = any_junction()
  layout = junction.layout
  for track in tracks(junction) {
    for Pose { at, travel, .. } in track.poses {
      expect layout.place(at, travel) is :in_junction or layout.roads().any(road => {
        across = road.turned(2)
        at.x * road.x + at.y * road.y > 0
          and (at.x * across.x + at.y * across.y).abs() < 2 * layout.lanes_each_way(road)
      })
    }
  }
}

test "the side road of a T-junction has no way straight on" {
  from_side = tracks(Junction { layout: :t_junction, drives_on: each(DrivingSide.all) })
    .filter(track => track.movement.from is :south)
  expect from_side.any(track => track.movement.manoeuvre is :turning_left)
  expect not from_side.any(track => track.movement.manoeuvre is :going_straight)
}

test "the left lane is on the driver's left, whichever side they drive on" {
  junction = Junction { layout: :wide_crossroads, drives_on: each(DrivingSide.all) }
  changes = tracks(junction).map(track => track.movement).filter(movement => {
    movement is Movement { lane: :left_lane, next_lane: :right_lane, .. }
      and movement.manoeuvre is :moving_left | :moving_right
  })

  expect not changes.is_empty() and changes.all(movement => movement.manoeuvre is :moving_right)
}
