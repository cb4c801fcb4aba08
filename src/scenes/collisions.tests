// What's asked, inferred and sketched for particular collisions.
import server/scenarios
import ../coordinates { Xy }
import ./replies { diagram_in, is_refused, lane_lines, line_in, sketch_in, step }
import ./steps { approve, begin, finish, Opening, road_named, say, with_server }
import ./stories { begin_told, cut_corner, head_on, own_sides, Story }

test "an overtaker is asked before the other vehicle is put on the oncoming side" with scenarios {
  with_server(() => {
    (ann, path) = begin_told(head_on)
    asking = ann.get(path)
    expect step(asking) == "other.lane" and asking.json_at("statement") == "null"
    expect ann.get("{path}/questions")
      .json_at("questions")
      .contains(asking.json_at("next_question"))
    expect is_refused(approve(ann, path, ""), "not_ready")

    denied = say(ann, path, "other.lane", "own_side")
    expect step(denied) == "conflict"
    expect ["member.lane", "other.lane"].all(id => denied.json_at("conflicts.0").contains(id))

    mended = say(ann, path, "member.lane", "oncoming_side")
    expect step(mended) == "ready"
    expect lane_lines(mended)
      == ["stated oncoming_side", "inferred oncoming_side", "stated own_side", "inferred own_side"]
  })
}

test "the oncoming side is inferred once the member has said so, or is unsure" with scenarios {
  with_server(() => {
    (ann, path) = begin_told(head_on)
    said = say(ann, path, "other.lane", "oncoming_side")
    expect step(said) == "ready"
    expect lane_lines(said)[2..] == ["stated oncoming_side", "inferred oncoming_side"]

    expect step(say(ann, path, "other.lane", "unsure")) == "other.next_lane"
    unsure = say(ann, path, "other.next_lane", "unsure")
    expect step(unsure) == "ready"
    expect lane_lines(unsure)[2..] == ["inferred oncoming_side", "inferred oncoming_side"]

    expect step(ann.delete("{path}/answers/other.lane")) == "other.lane"
  })
}

test "a muddled dent doesn't start a U-turn from the oncoming side" with scenarios {
  with_server(() => {
    (ann, path) = begin_told(Story {
      layout: "crossroads",
      member: "west going_straight forward front",
      other: "west turning_back forward left",
      more: [("member.lane", "own_side"), ("member.place", "in_junction")],
    })

    expect step(ann.get(path)) == "other.lane"
    expect step(say(ann, path, "other.lane", "own_side")) == "conflict"
    mended = say(ann, path, "other.touched", "right")
    expect step(mended) == "ready"
    expect lane_lines(mended)
      == ["stated own_side", "inferred own_side", "stated own_side", "inferred own_side"]
  })
}

test "the member is asked before a turn is ended on the oncoming side" with scenarios {
  with_server(() => {
    (ann, path) = begin_told(Story {
      layout: "wide_t_junction",
      member: "east going_straight forward front_left",
      other: "east turning_left forward rear_right",
      more: [
        ("member.lane", "left_lane"),
        ("member.place", "in_junction"),
        ("other.lane", "right_lane"),
      ],
    })

    expect step(ann.get(path)) == "other.next_lane"
  })
}

test "a member who saw a vehicle back out is told how to describe it, and so is the handler"
    with scenarios {
  with_server(() => {
    (ann, path) = begin(Opening { road_names: road_named("south", "Mill Lane") })
    for (topic, value) in [
      ("from", "east"),
      ("manoeuvre", "going_straight"),
      ("motion", "forward"),
    ] {
      _ = say(ann, path, "member.{topic}", value)
    }

    asked = say(ann, path, "member.touched", "left")
    expect step(asked) == "other.from"
    expect asked.text_at("next_question.text")
      .contains("one backing out of a side road was bound for that road")

    for (topic, value) in [("motion", "reversing"), ("touched", "rear"), ("to", "south")] {
      _ = say(ann, path, "other.{topic}", value)
    }

    _ = say(ann, path, "member.lane", "own_side")
    reply = finish(ann, path)
    expect step(reply) == "ready"
    text = reply.text_at("statement.text")
    expect text.contains("finished change of lanes") and text.contains("backing out")
    expect text.contains("in quotes are the agent's words")
  })
}

test "a vehicle that pulls out to its left isn't sketched in the oncoming lane" with scenarios {
  with_server(() => {
    (ann, path) = begin_told(Story {
      layout: "t_junction",
      member: "east going_straight forward front_left",
      other: "south turning_left forward front_right",
      more: [
        ("member.place", "in_junction"),
        ("member.lane", "own_side"),
        ("other.lane", "own_side"),
        ("other.next_lane", "own_side"),
      ],
    })

    shown = ann.get(path)
    expect step(shown) == "ready"
    text = shown.text_at("statement.text")
    expect text.contains("finished change of lanes")
    expect not text.contains("reversing") and not text.contains("in quotes")

    drawn = sketch_in(shown)
    centre = drawn.other.centre
    expect centre.x < 0 or (centre.x < 360 and centre.y.abs() < 360)
    expect drawn.member.outline[0] == drawn.contact and drawn.other.outline[1] == drawn.contact
  })
}

test "a vehicle that may or may not have made a U-turn isn't sketched as if it had" with scenarios {
  with_server(() => {
    (ann, path) = begin_told(Story {
      layout: "crossroads",
      member: "east going_straight forward front",
      other: "west unsure unsure unsure",
      more: [("member.lane", "own_side"), ("member.place", "after_junction")],
    })

    reply = finish(ann, path)
    expect step(reply) == "ready" and reply.json_at("statement.diagram.sketch") == "null"
    expect reply.text_at("statement.text").contains("only by assuming a U-turn")
  })
}

test "a vehicle that turns off the main road isn't sketched farther along it" with scenarios {
  with_server(() => {
    (ann, path) = begin_told(Story {
      layout: "t_junction",
      member: "east going_straight forward front_right",
      other: "west turning_right forward rear_right",
      more: own_sides + [("member.place", "in_junction")],
    })

    shown = finish(ann, path)
    expect step(shown) == "ready"
    Xy { x, y } = sketch_in(shown).other.centre
    expect (x.abs() < 360 and y.abs() < 360) or (x < 0 and 0 < y < 360) or (y < 0 and 0 < x < 360)
  })
}

test "a change of lanes in order to turn may carry on inside the junction" with scenarios {
  layout = each("wide_crossroads", "wide_t_junction", "main_road_crossroads")
  with_server(() => {
    (ann, path) = begin_told(Story {
      layout,
      member: "west moving_right forward front_right",
      other: "west going_straight forward left",
      more: [("member.to", "south"), ("member.lane", "left_lane"), ("other.lane", "right_lane")],
    })

    expect step(ann.get(path)) == "member.place"
    _ = say(ann, path, "member.place", "in_junction")
    inside = finish(ann, path)
    expect step(inside) == "ready"
    expect line_in(inside, "other.place") != "inferred before_junction"
    expect line_in(inside, "member.next_lane") == "inferred right_lane"

    _ = say(ann, path, "member.to", "unsure")
    bound_for = line_in(finish(ann, path), "member.to")
    expect bound_for.starts_with("unknown") and bound_for.contains("east south")
  })
}

test "two oncoming vehicles can clip mirrors, each on its own side" with scenarios {
  with_server(() => {
    (ann, path) = begin_told(Story {
      layout: "t_junction",
      member: "west going_straight forward right",
      other: "east going_straight forward right",
      more: own_sides,
    })

    for place in ["after_junction", "in_junction", "before_junction"] {
      expect step(say(ann, path, "member.place", place)) == "ready"
    }

    drawn = sketch_in(ann.get(path))
    expect drawn.member.outline.all(corner => 0 <= corner.y <= 360)
    expect drawn.other.outline.all(corner => -360 <= corner.y <= 0)
    expect drawn.contact.x < -360 and drawn.contact.y == 0
    expect drawn.member.centre == Xy { ..drawn.contact, y: 90 } and drawn.member.heading == 90
    expect drawn.other.centre == Xy { ..drawn.contact, y: -90 } and drawn.other.heading == 270

    _ = say(ann, path, "other.lane", "unsure")
    expect lane_lines(say(ann, path, "other.next_lane", "unsure"))[2..]
      == ["unknown own_side oncoming_side", "unknown own_side oncoming_side"]
  })
}

test "a member who waits behind the line can be touched by a vehicle that cuts the corner"
    with scenarios {
  with_server(() => {
    (ann, path) = begin_told(cut_corner)
    expect step(ann.get(path)) == "member.place"
    _ = say(ann, path, "member.place", "before_junction")
    waiting = finish(ann, path)
    expect step(waiting) == "ready" and not waiting.json_at("statement.lines").contains("oncoming")

    for place in ["in_junction", "after_junction"] {
      shown = say(ann, path, "other.place", place)
      expect step(shown) == "ready"
      expect sketch_in(shown).member.outline.all(corner => -540 - 440 <= corner.y <= -360)
    }

    _ = say(ann, path, "other.place", "unsure")
    expect line_in(say(ann, path, "member.place", "unsure"), "member.place")
      .starts_with("unknown before_junction in_junction")
  })
}

test "a vehicle that swings wide toward the kerb can touch the front of one that waits"
    with scenarios {
  with_server(() => {
    (ann, path) = begin_told(Story {
      layout: "t_junction",
      member: "south turning_right stopped front",
      other: "east turning_left forward front_right",
      more: own_sides + [("member.place", "before_junction")],
    })

    shown = finish(ann, path)
    expect step(shown) == "ready"
    expect line_in(shown, "other.place") == "unknown in_junction after_junction"

    drawn = sketch_in(shown)
    expect drawn.contact == Xy { x: -180, y: -360 }
    expect drawn.other.centre == Xy { x: -90, y: -140 } and drawn.other.heading == 180
    expect step(say(ann, path, "member.touched", "rear")) == "conflict"
  })
}

test "mirrors can be clipped on a roundabout's road, but not on its ring" with scenarios {
  with_server(() => {
    (ann, path) = begin_told(Story {
      layout: "roundabout",
      member: "west going_straight forward right",
      other: "east going_straight forward right",
      more: [("member.place", "before_junction")],
    })

    shown = finish(ann, path)
    expect step(shown) == "ready" and shown.int_at("statement.lines.size") == 14
    expect line_in(shown, "other.place") == "inferred after_junction"
    expect sketch_in(shown).contact == Xy { x: -900, y: 0 }
    expect diagram_in(shown).island_radius == 360
    expect step(say(ann, path, "member.place", "in_junction")) == "conflict"
  })
}
