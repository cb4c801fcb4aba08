// Proves that `can_touch` doesn't depend on which way the plan is turned, or on which vehicle is
// named first. Nothing calls this code.
part of contact

fn Stance.turned(self, eighths: Eighths) -> Stance {
  match self {
    :beside_line(way) => :beside_line(way.turned(eighths))
    :sweeping(mouth) =>
      :sweeping(Mouth { road: mouth.road.turned(eighths), side: mouth.side.turned(eighths) })
    :steady | :swinging => self
  }
}

fn Body.turned(self, eighths: Eighths) -> Body {
  pose = Pose {
    ..@pose,
    heading: @pose.heading.turned(eighths),
    travel: @pose.travel.turned(eighths),
    stance: @pose.stance.turned(eighths),
  }

  Body { ..self, pose }
}

// Left and right belong to the vehicle, so turning both on the spot changes nothing. For two that
// reach each other from different points, those have to turn too, as they do in the next proof.
pub proof fn turning_changes_nothing(one: Body, other: Body, eighths: Eighths) {
  require meet_only_on_the_spot(one.pose, other.pose)
  claim can_touch(one.turned(eighths), other.turned(eighths)) == can_touch(one, other)

  // Before and after the turn, only the dents matter.
  on_the_spot(one, other)
  on_the_spot(one.turned(eighths), other.turned(eighths))
  prove dents_meet(one.turned(eighths), other.turned(eighths)) == dents_meet(one, other) by {
    turns_with_bodies(one, other, eighths)
  }
}

spec fn meet_only_on_the_spot(one: Pose, other: Pose) -> Bool {
  (one.at == other.at and one.stance is not :sweeping(_) and other.stance is not :sweeping(_))
    or (one.stance is :steady and not other.stance.swings())
    or (other.stance is :steady and not one.stance.swings())
}

spec fn dents_meet(one: Body, other: Body) -> Bool {
  any way: Direction { touch_across(one, other, way) }
}

proof fn on_the_spot(one: Body, other: Body) {
  require meet_only_on_the_spot(one.pose, other.pose)
  claim can_touch(one, other) == (one.pose.at == other.pose.at and dents_meet(one, other))
}

fn Body.moved_round(self) -> Body {
  var moved = @turned(2)
  moved.pose.at = Point { x: @pose.at.y, y: -@pose.at.x }
  moved
}

// Nor does a quarter turn of the whole plan.
pub proof fn moving_round_changes_nothing(one: Body, other: Body) {
  claim can_touch(one.moved_round(), other.moved_round()) == can_touch(one, other)

  prove every way: Direction {
    reaches(one.moved_round(), other.moved_round(), way.turned(2)) == reaches(one, other, way)
  } by {
    cases way
  }

  prove every way: Direction {
    touch_across(one.moved_round(), other.moved_round(), way)
      == touch_across(one.turned(2), other.turned(2), way)
  }

  turns_with_bodies(one, other, 2)
}

proof fn turns_with_bodies(one: Body, other: Body, eighths: Eighths) {
  claim every way: Direction {
    touch_across(one.turned(eighths), other.turned(eighths), way.turned(eighths))
      == touch_across(one, other, way)
  } by {
    turns_with_body(one, way, eighths)
    turns_with_body(other, way.opposite(), eighths)
    prove way.turned(eighths).opposite() == way.opposite().turned(eighths)
  }

  claim every way: Direction { way.turned(-eighths).turned(eighths) == way }
}

proof fn turns_with_body(body: Body, way: Direction, eighths: Eighths) {
  claim body.turned(eighths).faces(way.turned(eighths)) == body.faces(way)
  claim body.turned(eighths).approach(way.turned(eighths)) == body.approach(way)
}

// The member's vehicle and the other are judged alike.
pub proof fn neither_is_favoured(one: Body, other: Body) {
  claim can_touch(one, other) == can_touch(other, one)
}
