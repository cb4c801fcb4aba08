// Setting a claim's reference, and looking statements up by it.
import random
import tasks
import server/scenarios { TestClient, anonymous, kill, start }
import ../examples { pick }
import ./replies { changes_in, is_refused, path_of, step }
import ./steps {
  approve, approve_as_shown, approve_correction, as_statement, ask, begin, correct, hire, id_in,
  listed, log_in, look_up, open, Opening, refer, say, sign_up, with_server,
}
import ./stories { begin_approved, begin_told, pulling_out, tell, tell_and_approve }

const bad_references: List<Text> = [
  "",
  "a".repeat(31),
  "MC 412",
  "É412",
  " MC412",
  "MC412\n",
  "MC_412",
  "MC.412",
  "MC٤١٢",
]

fn heading_for(reference: Str) -> Text {
  "Claim reference, as recorded by the club's agent: {reference}.\n"
}

test "the agent sets a reference, which the member sees and which answers nothing" with scenarios {
  with_server(() => {
    (ann, al) = (sign_up("ann"), hire("al", "agent"))
    opened = open(al)
    expect opened.json_at("reference") == "null"

    a = path_of(opened)
    set = refer(al, a, "MC-2027/0412")
    expect set.status() == 200
    expect set.body == opened.body.replace(`"reference":null`, `"reference":"MC-2027/0412"`)
    expect ann.get("/interviews").json_at("interviews.0") == set.body
    expect ann.get(a).json_at("interview") == set.body and step(ann.get(a)) == "member.from"

    // A reference doesn't keep the agent from taking the interview back.
    expect al.delete(a).status() == 204 and refer(al, a, "MC-2027/0412").status() == 404
  })
}

test "a reference has 1 to 30 letters, digits, hyphens or slashes, and only the agent sets it"
    with scenarios {
  with_server(() => {
    ((ann, a), al) = (begin(), log_in("al"))
    _ = refer(al, a, "MC-2027/0412")
    for reference in bad_references { expect refer(al, a, reference).status() == 400 }
    for body in [`{}`, `{"reference":null}`, `{"reference":412}`] {
      expect al.put("{a}/reference", body).status() == 400
    }

    expect refer(ann, a, "MC-1").status() == 403
    for outsider in [sign_up("bo"), hire("amy", "agent"), hire("hal", "handler"), log_in("boss")] {
      expect refer(outsider, a, "MC-1").status() == 404
    }

    expect refer(anonymous(), a, "MC-1").status() == 401
    expect ann.get(a).text_at("interview.reference") == "MC-2027/0412"
    for reference in ["a".repeat(30), "/", "azAZ09", "MC-2027/0421"] {
      set = refer(al, a, reference)
      expect set.status() == 200 and set.text_at("reference") == reference
    }

    expect log_in("boss").delete("/staff/al").status() == 204
    expect refer(al, a, "MC-1").status() == 404
  })
}

test "the versions of a statement share one reference, which can be set through any of them"
    with scenarios {
  with_server(() => {
    ((ann, a), al, hal) = (begin_approved(pulling_out), log_in("al"), hire("hal", "handler"))
    unrelated = path_of(open(al))
    b = approve_correction(ann, a, "other.to", "west")
    c = correct(ann, b)
    for at, path in [a, b, c] {
      expect refer(al, path, "MC-{at}").text_at("id") == id_in(path)
      expect refer(ann, path, "MC-9").status() == 403 and refer(hal, path, "MC-9").status() == 404
      for shown in [a, b, c].map(it => ann.get(it)) + [a, b].map(it => hal.get(as_statement(it))) {
        expect shown.text_at("interview.reference") == "MC-{at}"
      }
    }

    expect ann.delete(c).status() == 204 and ann.get(b).text_at("interview.reference") == "MC-2"
    expect ann.get(unrelated).json_at("interview.reference") == "null"
  })
}

test "a statement begins with its reference, and is otherwise the same" with scenarios {
  with_server(() => {
    ((ann, a), al, hal) = (begin_told(pulling_out), log_in("al"), hire("hal", "handler"))
    plain = ann.get(a)
    expect plain.text_at("statement.text").starts_with("The club's agent recorded the place as")

    _ = refer(al, a, "MC-2027/0421")
    shown = ann.get(a)
    expect step(shown) == "ready"
    expect shown.text_at("statement.text")
      == heading_for("MC-2027/0421") + plain.text_at("statement.text")
    for field in ["answers", "movements", "statement.lines", "statement.diagram"] {
      expect shown.json_at(field) == plain.json_at(field)
    }

    expect approve(ann, a, shown.text_at("fingerprint")).status() == 204
    read = hal.get(as_statement(a))
    expect read.json_at("statement") == shown.json_at("statement")
    expect read.text_at("interview.reference") == "MC-2027/0421"
    expect ask(hal, a, "reference").status() == 400
  })
}

test "the member can't approve a reference that they weren't shown" with scenarios {
  with_server(() => {
    ((ann, a), al) = (begin_told(pulling_out), log_in("al"))
    for reference in ["MC-1", "MC-2", "mc-2"] {
      fingerprint = ann.get(a).text_at("fingerprint")
      _ = refer(al, a, reference)
      expect is_refused(approve(ann, a, fingerprint), "changed")
    }

    fingerprint = ann.get(a).text_at("fingerprint")
    _ = refer(al, a, "mc-2")
    expect approve(ann, a, fingerprint).status() == 204
  })
}

test "a reference that's set after approval changes the summary, and not what was approved"
    with scenarios {
  with_server(() => {
    ((ann, a), al, hal) = (begin_told(pulling_out), log_in("al"), hire("hal", "handler"))
    if each(false, true) { _ = refer(al, a, "MC-1") }
    approved = ann.get(a)
    expect approve_as_shown(ann, a).status() == 204

    expect refer(al, a, "MC-2").status() == 200
    for shown in [ann.get(a), hal.get(as_statement(a))] {
      expect shown.text_at("interview.reference") == "MC-2"
      expect shown.json_at("statement") == approved.json_at("statement")
      expect shown.text_at("fingerprint") == approved.text_at("fingerprint")
    }

    // A correction begins with the new one, which isn't a change.
    b = correct(ann, a)
    expect ann.get(b).text_at("statement.text").starts_with(heading_for("MC-2") + "The club's")
    expect changes_in(ann.get(b)).is_empty() and is_refused(approve_as_shown(ann, b), "unchanged")
    expect changes_in(say(ann, b, "other.to", "west")) == ["other.to: inferred west to stated west"]
    expect approve_as_shown(ann, b).status() == 204
    expect hal.get(as_statement(b)).text_at("statement.text").starts_with(heading_for("MC-2"))
    expect hal.get(as_statement(a)).json_at("statement") == approved.json_at("statement")
  })
}

test "an approval that's sent with a new reference is taken only if it comes first" with scenarios {
  with_server(() => {
    ((ann, a), al) = (begin_told(pulling_out), log_in("al"))
    shown = ann.get(a)
    replies = simulate(only: [], () => tasks.map_index(2, i => {
      if i == 0 { approve(ann, a, shown.text_at("fingerprint")) } else { refer(al, a, "MC-1") }
    }))

    after = ann.get(a)
    expect replies[1].status() == 200 and after.text_at("interview.reference") == "MC-1"
    if replies[1].json_at("approved_at") == "null" {
      expect is_refused(replies[0], "changed") and step(after) == "ready"
    } else {
      expect replies[0].status() == 204 and after.json_at("statement") == shown.json_at("statement")
    }
  })
}

// Returns the path of the new member's approved interview.
fn approve_for_new_member(agent: TestClient, name: Str, reference: Text?) -> Text {
  member = sign_up(name)
  path = path_of(open(agent, Opening { member: name }))
  if reference is some(given) { expect refer(agent, path, given).status() == 200 }
  tell_and_approve(member, path, pulling_out)
  path
}

test "a handler looks up the latest versions that have a reference, in any case" with scenarios {
  with_server(() => {
    ((ann, a), al, hal) = (begin_told(pulling_out), log_in("al"), hire("hal", "handler"))
    for reference in ["MC-2027/0412", "MC-2027/0421"] { _ = refer(al, a, reference) }
    expect look_up(hal, "MC-2027/0421").is_empty()
    expect approve_as_shown(ann, a).status() == 204
    expect look_up(hal, "mc-2027/0421") == [a]
    for reference in ["MC-2027/0412", "MC-2027", "0421", "MC-2027/04210"] {
      expect look_up(hal, reference).is_empty()
    }

    for reference in bad_references {
      expect hal.get("/statements?reference={reference.percent_encode()}").status() == 400
    }

    for client in [ann, al] {
      expect client.get("/statements?reference=MC-2027/0421").status() == 403
    }

    c = approve_for_new_member(al, "bo", "mc-2027/0421")
    d = approve_for_new_member(al, "cy", none)
    expect hal.get("/statements?reference=MC-2027/0421&limit=1").text_at("statements.0.reference")
      == "mc-2027/0421"
    expect look_up(hal, "MC-2027/0421") == [c, a] and listed(hal) == [d, c, a]

    b = correct(ann, a)
    expect changes_in(ann.get(b)).is_empty() and look_up(hal, "MC-2027/0421") == [c, a]
    _ = say(ann, b, "other.manoeuvre", "turning_right")
    expect approve_as_shown(ann, b).status() == 204
    for _ in 0..2 {
      for shown in [ann.get(a), ann.get(b)] {
        expect shown.text_at("interview.reference") == "MC-2027/0421"
        expect shown.text_at("statement.text").starts_with(heading_for("MC-2027/0421"))
      }

      expect look_up(hal, "MC-2027/0421") == [b, c] and listed(hal) == [b, d, c]
      kill()
      start([])
    }

    // It goes by the reference that each has now, and not by the one in its text.
    _ = refer(al, a, "MC-2027/0500")
    _ = refer(al, d, "MC-2027/0421")
    expect look_up(hal, "MC-2027/0421") == [d, c] and look_up(hal, "MC-2027/0500") == [b]
    expect listed(hal) == [b, d, c]
  })
}

// The versions of one statement, as a test keeps track of them.
data Tracked { approved: List<Text> = [], draft: Text?, reference: Text = "" }

test "after any steps, a lookup has just the listed statements with that reference" with scenarios {
  set_time_limit(5m)
  var rng = random.new(each(1, 2))
  spellings: List<Text> = ["ab-1", "AB-1", "aB-1", "ab/1", "ab-12", "b-1"]
  with_server(() => {
    (ann, al, hal) = (sign_up("ann"), hire("al", "agent"), hire("hal", "handler"))
    var tracked = List.filled_by(3, _ => Tracked { draft: path_of(open(al)) })
    for it in tracked {
      _ = tell(ann, it.draft else panic("it was just opened"), pulling_out)
    }

    var latest_first = List<Int>()
    for _ in 0..30 {
      at = rng.below(tracked.size)
      edit one = tracked[at]
      if rng.chance(0.5) {
        one.reference = pick(edit rng, spellings)
        versions = one.approved + (one.draft.map(it => List.filled(1, it)) else [])
        expect refer(al, pick(edit rng, versions), one.reference).status() == 200
      } else if one.draft.take() is some(path) {
        if not one.approved.is_empty() and rng.chance(0.3) {
          expect ann.delete(path).status() == 204
        } else {
          _ = say(ann, path, "other.to", ["unsure", "west"][one.approved.size % 2])
          expect approve_as_shown(ann, path).status() == 204
          one.approved.push(path)
          latest_first = [at] + latest_first.filter(it => it != at)
        }
      } else {
        one.draft = correct(ann, one.approved[one.approved.size - 1])
      }

      for wanted in ["Ab-1", "AB/1", "AB-12", "B-1"] {
        expect look_up(hal, wanted)
          == latest_first
            .filter(it => tracked[it].reference.upper_ascii() == wanted.upper_ascii())
            .filter_map(it => tracked[it].approved.last())
      }
    }
  })
}
