// A handler's queries, and how a reply or a correction closes them.
import tasks
import server/scenarios { kill, start }
import ./replies { changes_in, is_refused, path_of, queries_in, step }
import ./steps {
  approve, approve_as_shown, approve_correction, as_statement, ask, ask_to_correct, correct, hire,
  id_in, listed, log_in, open, reply_to, say, sign_up, with_server,
}
import ./stories { begin_approved, begin_told, pulling_out, side_impact, Story, tell_and_approve }

const bad_remarks: List<Text> = [
  "",
  " \u{a0}",
  "é".repeat(501),
  "a\nb",
  "a\r",
  "a\u{b}b",
  "a\u{85}b",
  "a\u{2028}b",
  "a\u{2029}b",
]

const good_remarks: List<Text> = ["?", "𝕊".repeat(500), " \"Left\"\tor right? "]

test "a handler queries the lines of an approved statement, which stays as it was" with scenarios {
  with_server(() => {
    ((ann, a), hal, hattie) =
      (begin_told(pulling_out), hire("hal", "handler"), hire("hattie", "handler"))
    expect ask(hal, a, "other.to").status() == 404 and queries_in(ann.get(a)).is_empty()
    _ = approve_as_shown(ann, a)
    original = hal.get(as_statement(a))

    first = ask(hal, a, "other.to", "Was it bound for the west?")
    expect first.status() == 201
    expect first.body
      == `{"id":`
        + first.json_at("id")
        + `,"statement":"`
        + id_in(a)
        + `","question":"other.to","text":"Was it bound for the west?","status":"open","reply":null}`
    for question in ["other.touched", "member.place"] {
      expect ask(hal, a, question).status() == 201
    }

    expect is_refused(ask(hattie, a, "other.to"), "already_open")
    expect ask(hal, a, "other.speed").status() == 400
    for client in [ann, log_in("al"), sign_up("bo")] {
      expect ask(client, a, "member.from").status() == 403
    }

    expect ann.get("/interviews").int_at("interviews.0.open_queries") == 3
    expect hal.get("/statements").int_at("statements.0.open_queries") == 3
    for shown in [ann.get(a), log_in("al").get(a), hattie.get(as_statement(a))] {
      expect queries_in(shown) == ["other.to open", "other.touched open", "member.place open"]
      expect shown.json_at("queries.0") == first.body
      expect shown.json_at("statement") == original.json_at("statement")
      expect shown.text_at("fingerprint") == original.text_at("fingerprint")
    }

    replies =
      simulate(only: [], () => tasks.map_index(2, i => ask([hal, hattie][i], a, "member.from")))
    expect replies.any(it => it.status() == 201)
      and replies.any(it => is_refused(it, "already_open"))
  })
}

test "a question that the layout doesn't have can't be queried" with scenarios {
  with_server(() => {
    (_, a) = begin_approved(Story {
      layout: "roundabout",
      member: "east going_straight forward front",
      other: "east going_straight stopped rear",
      more: [("member.place", "before_junction")],
    })

    expect ask(hire("hal", "handler"), a, "member.lane").text_at("field") == "question"
  })
}

test "a query has 1 to 500 characters, on one line and not blank" with scenarios {
  with_server(() => {
    ((_, a), hal) = (begin_approved(pulling_out), hire("hal", "handler"))
    for text in bad_remarks { expect ask(hal, a, "other.to", text).status() == 400 }
    for at, text in good_remarks {
      expect ask(hal, a, pulling_out.answers()[at].0, text).text_at("text") == text
    }
  })
}

test "the versions of a statement share their queries, and no other statement has them"
    with scenarios {
  with_server(() => {
    ((ann, a), hal) = (begin_approved(pulling_out), hire("hal", "handler"))
    _ = ask(hal, a, "other.touched")
    b = approve_correction(ann, a, "other.to", "west")
    expect is_refused(ask(hal, a, "member.from"), "superseded")
    expect is_refused(ask(hal, b, "other.touched"), "already_open")

    opened = ask_to_correct(ann, b)
    c = path_of(opened)
    expect opened.int_at("open_queries") == 1 and ask(hal, c, "member.from").status() == 404
    expect ask(hal, b, "member.from").text_at("statement") == id_in(b)
    for shown in [ann.get(a), ann.get(b), ann.get(c), hal.get(as_statement(a))] {
      expect queries_in(shown) == ["other.touched open", "member.from open"]
      expect shown.text_at("queries.0.statement") == id_in(a)
    }

    unrelated = path_of(open(log_in("al")))
    tell_and_approve(ann, unrelated, side_impact)
    expect queries_in(ann.get(unrelated)).is_empty()
    expect ask(hal, unrelated, "other.touched").status() == 201
  })
}

test "only the member replies to a query, once, and that changes nothing else" with scenarios {
  with_server(() => {
    ((ann, a), hal) = (begin_approved(pulling_out), hire("hal", "handler"))
    (touched, place) = (ask(hal, a, "other.touched"), ask(hal, a, "other.place"))
    original = ann.get(a)

    replied = reply_to(ann, a, place, "Yes, it had crossed the line.")
    expect replied.status() == 200 and replied.text_at("status") == "replied"
    expect replied.text_at("reply") == "Yes, it had crossed the line."
    for shown in [ann.get(a), log_in("al").get(a), hal.get(as_statement(a))] {
      expect queries_in(shown) == ["other.touched open", "other.place replied"]
      expect shown.json_at("queries.1") == replied.body
      expect shown.text_at("statement.lines.17.question") == "other.place"
      expect shown.text_at("statement.lines.17.basis") == "inferred"
      expect shown.text_at("fingerprint") == original.text_at("fingerprint")
    }

    expect is_refused(reply_to(ann, a, place), "closed")
    expect reply_to(log_in("al"), a, touched).status() == 403
    for outsider in [sign_up("bo"), hal] { expect reply_to(outsider, a, touched).status() == 404 }
    unrelated = path_of(open(log_in("al")))
    expect reply_to(ann, unrelated, touched).status() == 404
    for text in bad_remarks { expect reply_to(ann, a, touched, text).status() == 400 }

    // The line can be queried again, and the reply can be sent through any version.
    b = correct(ann, a)
    draft = ann.get(b)
    for text in good_remarks {
      expect reply_to(ann, b, ask(hal, a, "other.place"), text).text_at("reply") == text
    }

    for field in ["status", "answers", "statement", "fingerprint"] {
      expect ann.get(b).json_at(field) == draft.json_at(field)
    }

    replies =
      simulate(only: [], () => tasks.map_index(2, i => reply_to(ann, [a, b][i], touched, "{i}")))
    taken = replies.first_where(it => it.status() == 200) else panic("neither was taken")
    expect replies.any(it => is_refused(it, "closed"))
    expect hal.get(as_statement(a)).json_at("queries.0") == taken.body
  })
}

test "approving a correction closes the open queries about its changes, and no other"
    with scenarios {
  with_server(() => {
    ((ann, a), hal) = (begin_approved(pulling_out), hire("hal", "handler"))
    asked = ["other.to", "other.touched", "member.place"].map(question => ask(hal, a, question))
    _ = reply_to(ann, a, asked[2], "Yes, I had crossed the line.")
    handlers_view = [hal.get("/statements").body, hal.get(as_statement(a)).body]

    b = correct(ann, a)
    expect queries_in(ann.get(b)) == ["other.to open", "other.touched open", "member.place replied"]
    _ = say(ann, b, "other.manoeuvre", "turning_right")
    expect hal.get(as_statement(b)).status() == 404
    expect [hal.get("/statements").body, hal.get(as_statement(a)).body] == handlers_view

    expect approve_as_shown(ann, b).status() == 204
    settled: List<Text> = ["other.to corrected", "other.touched open", "member.place replied"]
    for _ in 0..2 {
      for shown in [ann.get(a), ann.get(b), hal.get(as_statement(a)), hal.get(as_statement(b))] {
        expect queries_in(shown) == settled and shown.json_at("queries.0.reply") == "null"
      }

      expect listed(hal) == [b] and ann.get(a).text_at("interview.superseded_by") == id_in(b)
      expect is_refused(ask(hal, a, "member.from"), "superseded")
      expect is_refused(ask_to_correct(ann, a), "superseded")
      expect is_refused(reply_to(ann, b, asked[0]), "closed")
      kill()
      start([])
    }

    discarded = correct(ann, b)
    _ = say(ann, discarded, "other.touched", "unsure")
    expect ann.delete(discarded).status() == 204 and queries_in(ann.get(b)) == settled

    // A query may come after the member has read the correction, and one with a reply keeps it.
    _ = reply_to(ann, b, ask(hal, b, "other.to"))
    c = correct(ann, b)
    shown = say(ann, c, "other.to", "east")
    expect changes_in(shown) == ["other.to: inferred east to stated east"]
    _ = ask(hal, b, "other.to")
    expect approve(ann, c, shown.text_at("fingerprint")).status() == 204
    expect queries_in(ann.get(c)) == settled + ["other.to replied", "other.to corrected"]
  })
}

test "a query and a reply that are sent with a correction's approval leave nothing half done"
    with scenarios {
  set_time_limit(120s)
  with_server(() => {
    ((ann, a), hal) = (begin_approved(pulling_out), hire("hal", "handler"))
    (asked, b) = (ask(hal, a, "other.to"), correct(ann, a))
    fingerprint = say(ann, b, "other.manoeuvre", "turning_right").text_at("fingerprint")
    replies = simulate(only: [], () => tasks.map_index(3, i => match i {
      0 => approve(ann, b, fingerprint)
      1 => reply_to(ann, a, asked)
      else => ask(hal, a, "other.manoeuvre")
    }))

    expect replies[0].status() == 204
    expect replies[1].status() == 200 or is_refused(replies[1], "closed")
    expect replies[2].status() == 201 or is_refused(replies[2], "superseded")
    var expected: List<Text> = [
      if replies[1].status() == 200 { "other.to replied" } else { "other.to corrected" },
    ]
    if replies[2].status() == 201 { expected.push("other.manoeuvre corrected") }
    expect queries_in(hal.get(as_statement(b))) == expected
  })
}

test "whatever fails, a correction supersedes and closes its queries together" with scenarios {
  set_time_limit(120s)
  with_server(() => {
    ((ann, a), hal) = (begin_approved(pulling_out), hire("hal", "handler"))
    _ = ask(hal, a, "other.to")
    b = correct(ann, a)
    fingerprint = say(ann, b, "other.to", "west").text_at("fingerprint")
    reply = simulate(() => approve(ann, b, fingerprint))

    outcome = (listed(hal), queries_in(hal.get(as_statement(a))))
    if reply.end is :status(204) or step(ann.get(b)) == "approved" {
      expect outcome == ([b], ["other.to corrected"])
    } else {
      expect outcome == ([a], ["other.to open"])
    }
  })
}
