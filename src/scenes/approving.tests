// Approving a statement, after which a claims handler reads it.
import tasks
import server/scenarios
import ./replies { is_refused }
import ./steps { approve, as_statement, begin, hire, log_in, say, sign_up, with_server }
import ./stories { side_impact, tell }

test "the member approves just what they were shown, and it's then final" with scenarios {
  with_server(() => {
    (ann, path) = begin()
    expect is_refused(approve(ann, path, ""), "not_ready")
    earlier = tell(ann, path, side_impact).text_at("fingerprint")
    _ = say(ann, path, "member.touched", "left")
    expect is_refused(approve(ann, path, earlier), "not_ready")
    _ = say(ann, path, "member.touched", "right")
    shown = say(ann, path, "other.motion", "unsure")
    expect is_refused(approve(ann, path, earlier), "changed")

    expect approve(log_in("al"), path, shown.text_at("fingerprint")).status() == 403
    expect approve(ann, path, shown.text_at("fingerprint")).status() == 204
    expect is_refused(say(ann, path, "other.motion", "forward"), "approved")
    expect is_refused(ann.delete("{path}/answers/other.motion"), "approved")

    final = ann.get(path)
    expect final.text_at("status") == "approved"
      and final.json_at("statement") == shown.json_at("statement")
  })
}

test "of an approval and a new answer that are sent together, only one is taken" with scenarios {
  with_server(() => {
    (ann, path) = begin()
    shown = tell(ann, path, side_impact)
    statuses = simulate(only: [], () => tasks.map_index(2, i => {
      if i == 0 {
        approve(ann, path, shown.text_at("fingerprint")).status()
      } else {
        say(ann, path, "member.touched", "left").status()
      }
    }))

    after = ann.get(path)
    if after.text_at("status") == "approved" {
      expect statuses == [204, 409] and after.json_at("answers") == shown.json_at("answers")
    } else {
      expect statuses == [409, 200] and after.text_at("status") == "conflict"
    }
  })
}

// This runs many times, each with a crash, a power loss or a disk fault at a different point.
test "whatever fails, an acknowledged approval is kept and a retry is safe" with scenarios {
  set_time_limit(120s)
  with_server(() => {
    (ann, path) = begin()
    shown = tell(ann, path, side_impact)
    (keyed, fingerprint) = (ann.with_header("idempotency-key", "k"), shown.text_at("fingerprint"))
    reply = simulate(() => approve(keyed, path, fingerprint))
    if reply.end is :status(204) { expect ann.get(path).text_at("status") == "approved" }
    expect approve(keyed, path, fingerprint).status() == 204
    expect ann.get(path).json_at("statement") == shown.json_at("statement")
  })
}

test "a claims handler reads a statement once it's approved, and nothing before" with scenarios {
  with_server(() => {
    (ann, path) = begin()
    (hal, for_handler) = (hire("hal", "handler"), as_statement(path))
    shown = tell(ann, path, side_impact)
    expect hal.get(path).status() == 404 and hal.get(for_handler).status() == 404
    expect hal.get("/statements").int_at("statements.size") == 0

    _ = approve(ann, path, shown.text_at("fingerprint"))
    expect hal.get("/statements").text_at("statements.0.member") == "ann"
    expect hal.get(for_handler).json_at("statement") == shown.json_at("statement")
    expect hal.get(for_handler).text_at("fingerprint") == shown.text_at("fingerprint")

    expect log_in("boss").delete("/staff/hal").status() == 204
    for client in [hal, log_in("al"), sign_up("bo")] {
      expect client.get(for_handler).status() == 403 and client.get("/statements").status() == 403
    }
  })
}
