// Directions and points on a junction's plan. North is the top of the plan, whichever way the real
// junction faces.

// An angle in eighths of a full turn, clockwise.
pub type Eighths = Int where 0 <= it < 8

pub table Direction | eighths: Eighths | x: Int | y: Int {
  north             | 0                | 0      | 1
  north_east        | 1                | 1      | 1
  east              | 2                | 1      | 0
  south_east        | 3                | 1      | -1
  south             | 4                | 0      | -1
  south_west        | 5                | -1     | -1
  west              | 6                | -1     | 0
  north_west        | 7                | -1     | 1
}

// Turns clockwise, or the other way if `eighths` is negative.
pub fn Direction.turned(self, eighths: Int) -> Direction {
  claim result.eighths == (@eighths + eighths).floor_mod(8)

  Direction.all[(@eighths + eighths).floor_mod(8)]
}

// Roads run only in these four directions.
pub fn Direction.is_square(self) -> Bool { @eighths % 2 == 0 }

pub fn Direction.opposite(self) -> Direction { @turned(4) }

// Where this direction lies for someone who faces `heading`: 0 is ahead, and 2 is to their right.
pub fn Direction.seen_from(self, heading: Direction) -> Eighths {
  claim heading.turned(result) == self

  (@eighths - heading.eighths).floor_mod(8)
}

// A point in half lane widths, east and north of the junction's centre. So the middle of a lane is
// always an odd number from its road's centre line.
pub data Point { x: Coordinate, y: Coordinate }

// No plan is nearly this wide. It's one byte because a search holds a great many points.
pub type Coordinate = i8 where -60 <= it <= 60

pub fn point(x: Int, y: Int) -> Point { Point { x: i8(x), y: i8(y) } }

pub const centre = Point { x: 0, y: 0 }

// A diagonal step goes one unit along each axis.
pub fn Point.moved(self, direction: Direction, steps: Int) -> Point {
  point(@x + direction.x * steps, @y + direction.y * steps)
}

// How far it is from the centre in the direction of a road.
pub fn Point.toward(self, road: Direction) -> Int { @x * road.x + @y * road.y }

// The point that's `ahead` of the centre and `right` of it, for a vehicle with this heading.
pub fn point_at(heading: Direction, ahead: Int, right: Int) -> Point {
  centre.moved(heading, ahead).moved(heading.turned(2), right)
}

expect Direction.north.turned(-1) == :north_west
expect Direction.west.seen_from(:south) == 2
expect point_at(:south, ahead: 3, right: 1) == Point { x: -1, y: -3 }
