// A junction as it lies on the map. The rotation and the names only affect words and coordinates.
import unicode
import ./compass { Direction }
import ./junction { Junction }

pub type Degrees = Int where 0 <= it < 360

// A name goes into the statement in quotes, so it mustn't be able to close them or start a line.
pub type RoadName = Text
  where is_road_name(it), "must be 1 to 80 characters on one line, with no double quotes"

fn is_road_name(name: Str) -> Bool {
  name.char_count() <= 80
    and not name.is_blank()
    and not name.char_list().any(c => c.is_unsafe_to_print() or c is '"' | '“' | '”')
}

// A new name has a stricter test. RoadName can't take it on, since saved names have to stay
// readable.
pub type NewRoadName = RoadName
  where not it.char_list().any(is_double_quote), "must have no double quotes"

// Pairs of a first and a last code point.
const quotation_marks: List<Int> =
  unicode.property_ranges("Quotation_Mark") else panic("Unicode has that property")

const single_quotes = "'‘’‚\u{201b}‹›\u{ff07}"

fn is_double_quote(c: Char) -> Bool {
  quotation_marks.chunks(2).any(range => range[0] <= Int(c) <= range[1])
    and not single_quotes.char_list().has(c)
}

// `rotation` turns the plan clockwise. `road_names` is keyed by direction on the plan.
pub data Site {
  junction: Junction,
  rotation: Degrees = 0,
  road_names: Map<Direction, RoadName> = Map(),
}

// The real bearing of a direction on the plan.
pub fn Site.bearing(self, direction: Direction) -> Degrees {
  (45 * direction.eighths + @rotation) % 360
}

// The nearest point of the real compass to a direction on the plan.
pub fn Site.compass_point(self, direction: Direction) -> Direction {
  claim (@bearing(direction) - 45 * result.eighths + 22).floor_mod(360) <= 44

  direction.turned((@rotation + 22) / 45)
}

// The road that leaves toward a point of the real compass, such as "north_east".
pub fn Site.road_called(self, compass_point: Str) -> Direction? {
  @junction.layout.roads().first_where(road => @compass_point(road).name == compass_point)
}
