// Correcting an approved statement.
import codec
import sha256
import tasks
import server/scenarios { wait }
import ./replies { changes_in, is_refused, path_of, step }
import ./steps {
  approve, approve_as_shown, approve_correction, as_statement, ask_to_correct, begin, correct, hire,
  id_in, listed, log_in, open, Opening, road_named, say, sign_up, with_server,
}
import ./stories { begin_approved, begin_told, pulling_out, side_impact, tell_and_approve }

test "only its member corrects a statement, once it's approved and one correction at a time"
    with scenarios {
  with_server(() => {
    (ann, a) = begin_told(pulling_out)
    expect is_refused(ask_to_correct(ann, a), "not_approved")
    expect approve_as_shown(ann, a).status() == 204
    expect ann.get(a).json_at("interview.corrects") == "null"

    expect ask_to_correct(log_in("al"), a).status() == 403
    for outsider in [sign_up("bo"), hire("amy", "agent"), hire("hal", "handler")] {
      expect ask_to_correct(outsider, a).status() == 404
    }

    replies = simulate(only: [], () => tasks.map_index(2, _ => ask_to_correct(ann, a)))
    opened = replies.first_where(it => it.status() == 201) else panic("neither was opened")
    expect replies.any(it => is_refused(it, "being_corrected"))

    b = path_of(opened)
    expect is_refused(ask_to_correct(ann, b), "not_approved")
    expect log_in("al").delete(b).status() == 403 and ann.delete(b).status() == 204
    expect correct(ann, a) != b
  })
}

test "a correction begins as a copy, and its answers are its own" with scenarios {
  with_server(() => {
    (ann, a) = begin(Opening { rotation: 20, road_names: road_named("south", "Mill Lane") })
    tell_and_approve(ann, a, side_impact)
    approved = ann.get(a)
    wait(1h)

    b = correct(ann, a)
    copied = log_in("al").get(b)
    expect step(copied) == "ready" and copied.json_at("interview.approved_at") == "null"
    expect copied.text_at("interview.opened_at") > approved.text_at("interview.approved_at")
    for field in ["interview.member", "answers", "statement.lines", "statement.diagram"] {
      expect copied.json_at(field) == approved.json_at(field)
    }

    expect ann.get("/interviews").text_at("interviews.0.id") == id_in(b)
    expect say(log_in("al"), b, "member.touched", "left").status() == 403
    expect step(say(ann, b, "member.touched", "left")) == "conflict"
    expect ann.get(a).body == approved.body
  })
}

test "a correction shows its changes, and can't be approved without any" with scenarios {
  with_server(() => {
    (ann, a) = begin_approved(pulling_out)
    original = ann.get(a)
    expect not original.json_at("statement").contains("changes")
    wait(24h)

    b = correct(ann, a)
    copied = ann.get(b)
    expect step(copied) == "ready" and copied.int_at("answers.size") == 12
    expect changes_in(copied).is_empty()
    expect is_refused(approve_as_shown(ann, b), "unchanged")

    turned = say(ann, b, "other.manoeuvre", "turning_right")
    expect changes_in(turned) == [
      "other.manoeuvre: stated turning_left to stated turning_right",
      "other.to: inferred west to inferred east",
    ]

    expect turned.json_at("statement.changes.1.before") == original.json_at("statement.lines.14")
    expect turned.json_at("statement.changes.1.after") == turned.json_at("statement.lines.14")
    expect turned.text_at("statement.text").contains("approved on 2027-03-01 (UTC)")
    expect turned.text_at("fingerprint") == codec.hex(sha256.sha256(turned.json_at("statement")))
    expect is_refused(approve(ann, b, copied.text_at("fingerprint")), "changed")
    expect approve(ann, b, turned.text_at("fingerprint")).status() == 204
    expect ann.get(b).json_at("statement") == turned.json_at("statement")

    // The next one is compared with this version, and not with the first.
    stated = say(ann, correct(ann, b), "other.to", "east")
    expect changes_in(stated) == ["other.to: inferred east to stated east"]
    expect stated.text_at("statement.text").contains("approved on 2027-03-02 (UTC)")
  })
}

test "an approved correction supersedes its version, which still reads as it did" with scenarios {
  with_server(() => {
    ((ann, a), hal) = (begin_approved(pulling_out), hire("hal", "handler"))
    unrelated = path_of(open(log_in("al")))
    tell_and_approve(ann, unrelated, side_impact)
    original = hal.get(as_statement(a))

    b = correct(ann, a)
    _ = say(ann, b, "other.manoeuvre", "turning_right")
    expect ann.get(a).json_at("interview.superseded_by") == "null" and listed(hal) == [unrelated, a]
    expect approve_as_shown(ann, b).status() == 204
    expect listed(hal) == [b, unrelated]

    c = approve_correction(ann, b, "other.to", "east")
    expect listed(hal) == [c, unrelated] and ann.get("/interviews").int_at("interviews.size") == 4
    for shown in [ann.get(a), hal.get(as_statement(a))] {
      expect shown.text_at("interview.superseded_by") == id_in(b)
      expect shown.json_at("statement") == original.json_at("statement")
      expect shown.text_at("fingerprint") == original.text_at("fingerprint")
    }

    expect hal.get(as_statement(b)).text_at("interview.corrects") == id_in(a)
    expect hal.get(as_statement(b)).text_at("interview.superseded_by") == id_in(c)
    _ = correct(ann, c)
    for earlier in [a, b] {
      expect is_refused(ask_to_correct(ann, earlier), "superseded")
    }
  })
}
