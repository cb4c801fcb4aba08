// The layouts that an agent can choose from, and their roads and lanes.
import ./compass { Direction, Point }

// The main road runs across the plan, from west to east. Lanes are counted in each direction.
pub table Layout       | main_lanes: Int | side_lanes: Int | description: Str {
  t_junction           | 1               | 1               | "a T-junction with one lane each way"
  wide_t_junction      | 2               | 1               | "a T-junction whose main road has two lanes each way"
  crossroads           | 1               | 1               | "a crossroads with one lane each way"
  main_road_crossroads | 2               | 1               | "a crossroads whose main road has two lanes each way"
  wide_crossroads      | 2               | 2               | "a crossroads with two lanes each way"
  roundabout           | 1               | 1               | "a roundabout with one lane and four roads"
}

pub type DrivingSide = left | right

// A lane as its vehicle's driver would name it. `own_side` is on a road with one lane each way, and
// `oncoming_side` is any lane past the centre line.
pub type Lane = own_side | left_lane | right_lane | oncoming_side

pub type Place = before_junction | in_junction | after_junction

// It has no compass bearing, so nothing that's worked out from it can depend on one.
pub data Junction { layout: Layout, drives_on: DrivingSide }

// Each road is named by the direction in which it leaves the junction.
pub fn Layout.roads(self) -> List<Direction> {
  match self {
    :t_junction | :wide_t_junction => [:east, :south, :west]
    :crossroads | :main_road_crossroads | :wide_crossroads | :roundabout => [
      :north,
      :east,
      :south,
      :west,
    ]
  }
}

pub fn Layout.lanes_each_way(self, road: Direction) -> Int {
  if road is :east | :west { @main_lanes } else { @side_lanes }
}

// Whether a vehicle that travels this way is on a road with one lane each way. Opposite roads are
// equally wide, so it doesn't matter whether it's nearing the junction or leaving it.
pub fn Layout.is_narrow_along(self, travel: Direction) -> Bool { @lanes_each_way(travel) == 1 }

// How far the junction reaches from its centre toward a road.
pub fn Layout.reach(self, road: Direction) -> Int {
  if self is :roundabout { 4 } else { 2 * @lanes_each_way(road.turned(2)) }
}

// Where a vehicle is, if its path goes through `at` in the direction `travel`.
pub fn Layout.place(self, at: Point, travel: Direction) -> Place {
  outward = if at.y.abs() >= @reach(:north) {
    at.y * travel.y
  } else if at.x.abs() >= @reach(:east) {
    at.x * travel.x
  } else {
    return :in_junction
  }

  if outward > 0 { :after_junction } else { :before_junction }
}

// 1 if the kerb is on a driver's right, and -1 if it's on their left.
pub fn Junction.kerb(self) -> Int {
  if @drives_on is :right { 1 } else { -1 }
}

// `right` is how far the lane's middle is to the right of the centre line, as its driver sees it.
pub data LanePosition { lane: Lane, right: Int }

pub fn Junction.lanes(self, road: Direction) -> List<LanePosition> {
  if @layout is :roundabout { return [LanePosition { lane: :own_side, right: @kerb() }] }

  oncoming = LanePosition { lane: :oncoming_side, right: -@kerb() }
  if @layout.lanes_each_way(road) == 1 {
    return [LanePosition { lane: :own_side, right: @kerb() }, oncoming]
  }

  [
    LanePosition { lane: :left_lane, right: 2 * @kerb() - 1 },
    LanePosition { lane: :right_lane, right: 2 * @kerb() + 1 },
    oncoming,
    LanePosition { lane: :oncoming_side, right: -3 * @kerb() },
  ]
}
