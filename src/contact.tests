fn body(heading: Direction, zone: Zone, motion: Motion = :forward) -> Body {
  Body { pose: Pose { at: compass.centre, heading, travel: heading }, motion, zone }
}

fn Body.at(self, x: Int, y: Int) -> Body {
  Body { ..self, pose: Pose { ..@pose, at: point(x, y) } }
}

test "a vehicle that comes from the right touches the right side" {
  heading = each(Direction.all)
  from_the_right = body(heading.turned(-2), :front)
  expect can_touch(body(heading, :right), from_the_right)
  expect can_touch(body(heading, :front_right), from_the_right)
  expect not can_touch(body(heading, :left), from_the_right)
  expect not can_touch(body(heading, :front_left), from_the_right)
}

test "front meets rear unless the vehicles are drawing apart" {
  expect can_touch(body(:north, :front), body(:north, :rear))
  expect can_touch(body(:north, :front, :stopped), body(:north, :rear, :reversing))
  expect not can_touch(body(:north, :front, :stopped), body(:north, :rear))
}

test "a moving vehicle can scrape a stopped one" {
  expect can_touch(body(:north, :left), body(:north, :right, :stopped))
  expect can_touch(body(:north, :right), body(:south, :right, :stopped))
  expect not can_touch(body(:north, :left, :stopped), body(:north, :right, :stopped))
}

test "a vehicle that moves to its right doesn't scrape with its left side" {
  pose = Pose { at: compass.centre, heading: :north, travel: :north_east }
  expect can_touch(Body { pose, motion: :forward, zone: :right }, body(:north, :left))
  expect not can_touch(Body { pose, motion: :forward, zone: :left }, body(:north, :right))
}

test "vehicles in different places don't touch" {
  var ahead = body(:north, :rear)
  ahead.pose.at.y = 2
  expect not can_touch(body(:north, :front), ahead)
}

test "a vehicle reaches across a centre line only to one that's beside it on the far side" {
  var (northbound, southbound) = (body(:north, :right).at(-1, 0), body(:south, :right).at(1, 0))
  northbound.pose.stance = :beside_line(:east)
  expect not can_touch(northbound, southbound)

  southbound.pose.stance = :beside_line(:west)
  expect can_touch(northbound, southbound)
  expect not can_touch(northbound, southbound.at(1, 2))
  expect not can_touch(northbound, Body { ..southbound, zone: :front })
}

test "a turning vehicle reaches the next lane only with a part that faces it" {
  turning = Pose { at: compass.centre, heading: :north, travel: :north_east, stance: :swinging }
  (left, right) = (
    Body { pose: turning, motion: :forward, zone: :left },
    Body { pose: turning, motion: :forward, zone: :right },
  )
  expect can_touch(right, body(:north, :left).at(1, 0))
  expect not can_touch(right, body(:north, :left).at(2, 0))
  expect not can_touch(left, body(:north, :right).at(1, 0))

  // Its tail sweeps out to the left, but not backward.
  expect can_touch(left, body(:east, :front, :stopped).at(-2, 0))
  expect not can_touch(Body { ..left, zone: :rear }, body(:north, :front, :stopped).at(0, -1))
}

test "Surfaces agrees with can_touch for every pair of bodies" {
  for one in every_body {
    var surfaces = Surfaces.new()
    surfaces.add(one)
    expect every_body.all(other => surfaces.meet(other) == can_touch(other, one))
  }
}
