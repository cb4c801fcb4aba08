// Chooses the position that a sketch shows. A reader takes what's drawn for what happened, so of
// the positions that fit, it takes one that puts no vehicle at odds with the statement.
import ./compass { Direction }
import ./coordinates { half_lane_cm, on_body, point_of_contact, Xy }
import ./facts { Vehicle }
import ./fit { Fit, Part, Position }
import ./junction { Junction }
import ./movements { Movement }
import ./site { Site }

// `forbids` is what a sketch mustn't show of either vehicle. `reason` is what the statement says if
// no position keeps both this rule and those before it.
data Rule { forbids: Test, reason: Str }

// A vehicle is placed by its dent, so its centre can lie where its movement never goes.
type Test = movement(fn(Told, Movement) -> Bool) | centre(fn(Junction, Part, Xy) -> Bool)

const rules: List<Rule> = [
  Rule {
    forbids: :movement(guesses_oncoming_side),
    reason: "the answers don't settle which side of the road each vehicle was on",
  },
  Rule {
    forbids: :centre(is_over_centre_line),
    reason: "each position that it could draw would put a vehicle on or over a centre line, and the answers don't show that it was there",
  },
  Rule {
    forbids: :centre(is_on_unused_road),
    reason: "it could place the vehicles only by putting one on a road that it neither came from nor was bound for",
  },
  Rule {
    forbids: :movement(guesses_u_turn),
    reason: "it could place the vehicles only by assuming a U-turn, which this statement leaves open",
  },
]

// The clearest position that keeps every rule. A reader would hold a sweep against its driver, so
// one is drawn only if nothing else can be.
pub fn choose(junction: Junction, fitting: Fit) -> Position? {
  clearest(junction, fitting, rules, allows_sweeps: false) else clearest(junction, fitting, rules)
}

// Why `choose` found no position, as words that can follow "since".
pub fn why_none(junction: Junction, fitting: Fit) -> Str {
  last = rules.size - 1
  for at in 0..last {
    if clearest(junction, fitting, rules[..at + 1]) is none { return rules[at].reason }
  }

  rules[last].reason
}

fn clearest(
  junction: Junction,
  fitting: Fit,
  kept: [Rule],
  allows_sweeps: Bool = true,
) -> Position? {
  others = with_allowed_movements(fitting.other, kept, allows_sweeps)
  members = fit.with_a_partner(with_allowed_movements(fitting.member, kept, allows_sweeps), others)

  // There are far fewer runs with one pose than there are parts, so it's those that are sorted.
  runs = members.chunks_by(part => part.body.pose).sorted_by(run => awkwardness(run[0]))
  for run in runs {
    for member in run {
      partners = fit.with_a_partner(others, [member])
        .sorted_by(part => (part.body.pose.at != member.body.pose.at, awkwardness(part)))
      for other in partners {
        position = Position { member, other }
        if has_allowed_centres(junction, position, kept) { return position }
      }
    }
  }

  none
}

// The clearest picture has a vehicle point along its path, close to the junction.
fn awkwardness(part: Part) -> (Bool, Int) {
  pose = part.body.pose
  (pose.heading != pose.travel, pose.at.x.abs() + pose.at.y.abs())
}

// `parts` is all that fit one vehicle.
fn with_allowed_movements(parts: [Part], kept: [Rule], allows_sweeps: Bool) -> List<Part> {
  told = Told(parts)
  parts.filter(part => {
    (allows_sweeps or not part.is_sweeping())
      and not kept.any(rule => rule.forbids is :movement(test) and test(told, part.movement))
  })
}

fn has_allowed_centres(junction: Junction, position: Position, kept: [Rule]) -> Bool {
  plan = Site { junction }  // It's unrotated, so that rounding can't change the answer.
  contact = point_of_contact(plan, position)
  Vehicle.all.all(vehicle => {
    part = position.part(vehicle)
    centre = on_body(plan, contact, part.body, 0, 0)
    not kept.any(rule => rule.forbids is :centre(test) and test(junction, part, centre))
  })
}

// What the statement says or infers of one vehicle, since it's true of all the parts that fit.
data Told { from_oncoming_side: Bool, to_oncoming_side: Bool, u_turn: Bool }

fn Told.new(parts: [Part]) -> Told {
  Told {
    from_oncoming_side: parts.all(it => it.movement.lane is :oncoming_side),
    to_oncoming_side: parts.all(it => it.movement.next_lane is :oncoming_side),
    // A statement shows a U-turn by the manoeuvre, or by giving the same road twice.
    u_turn: parts.all(it => it.movement.manoeuvre is :turning_back)
      or parts.all(
        it => it.movement.from == parts[0].movement.from and it.movement.to == it.movement.from
      ),
  }
}

fn guesses_oncoming_side(told: Told, movement: Movement) -> Bool {
  (movement.lane is :oncoming_side and not told.from_oncoming_side)
    or (movement.next_lane is :oncoming_side and not told.to_oncoming_side)
}

// Whether it's on the oncoming half of one of its roads, though its movement doesn't go there.
fn is_over_centre_line(junction: Junction, part: Part, centre: Xy) -> Bool {
  Movement { from, lane, manoeuvre, to, next_lane } = part.movement
  if lane is :oncoming_side or next_lane is :oncoming_side or manoeuvre is :turning_back {
    return false
  }

  // One that changes lanes before or after a U-turn still has a side of its own.
  is_past = part.place is :after_junction
  (arrives, leaves) = (from != to or not is_past, from != to or is_past)
  (arrives and is_on_oncoming_half(junction, centre, from, from.opposite()))
    or (leaves and is_on_oncoming_half(junction, centre, to, to))
}

// Whether a point of the plan is on a road, and past the centre line for traffic that goes one way
// along it. A point on the line or on the junction's edge counts, since rounding may put it over.
fn is_on_oncoming_half(junction: Junction, at: Xy, road: Direction, travel: Direction) -> Bool {
  kerb = travel.turned(2 * junction.kerb())
  at.toward(road) >= half_lane_cm * junction.layout.reach(road) and at.toward(kerb) <= 0
}

fn is_on_unused_road(junction: Junction, part: Part, centre: Xy) -> Bool {
  junction.layout.roads().any(road => {
    road != part.movement.from and road != part.movement.to and is_on_road(junction, centre, road)
  })
}

// A point on the junction's edge or on a kerb counts, since rounding may put it over.
fn is_on_road(junction: Junction, at: Xy, road: Direction) -> Bool {
  at.toward(road) >= half_lane_cm * junction.layout.reach(road)
    and at.toward(road.turned(2)).abs() <= 2 * half_lane_cm * junction.layout.lanes_each_way(road)
}

fn guesses_u_turn(told: Told, movement: Movement) -> Bool {
  movement.from == movement.to and not told.u_turn
}
