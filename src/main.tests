// A scene runs the real server on a simulated network, disk and clock. Those in this file go over
// every route at once. The rest are in scenes/, with a file for each subject, and share the helpers
// in its steps.tests, replies.tests and stories.tests.
import server/access_test { Customer }
import server/request_search
import server/scenarios { anonymous }
import server/two_worlds
import ./scenes/replies { path_of }
import ./scenes/steps {
  approve, ask, ask_to_correct, correct, hire, log_in, open, Opening, refer, reply_to, road_named,
  say, sign_up, with_server,
}
import ./scenes/stories { begin_approved, pulling_out, side_impact, tell, tell_and_approve }

// A member with an approved interview that has queries and an open correction, and one that's under
// way. The next two tests find each route by themselves.
fn set_up_customer(name: Str) -> Customer {
  (member, spare) = (sign_up(name), log_in(name))
  (agent, handler) = (hire("{name}-agent", "agent"), hire("{name}-handler", "handler"))
  var road_names = road_named("west", "A1")
  road_names["south"] = "{name} Street"
  paths = [0, 1].map(_ => path_of(open(agent, Opening { member: name, road_names })))
  for path in paths { _ = refer(agent, path, "MC-{name}") }
  tell_and_approve(member, paths[0], side_impact)
  _ = ask(handler, paths[0], "other.to", "Is that right, {name}?")
  _ = reply_to(member, paths[0], ask(handler, paths[0], "other.from"), "So says {name}.")
  _ = say(member, correct(member, paths[0]), "other.to", "east")
  _ = say(member, paths[1], "member.from", "west")
  _ = say(member, paths[1], "member.touched", "left")
  _ = member.delete("{paths[1]}/answers/member.touched")
  Customer {
    people: [member],
    staff: [log_in("boss"), agent, handler],
    staff_only: ["/staff/*", "/statements/*", "POST /interviews", "PUT /interviews/:id/reference"],
    leavers: [(spare, spare.new_request("POST", "/logout", ""))],
  }
}

test "each route keeps members apart" with scenarios {
  set_time_limit(5m)
  access_test.run(with_server, set_up_customer)
}

test "no sequence of requests breaks a rule" (seed: request_search.Seed) with scenarios {
  set_time_limit(5m)
  request_search.run(with_server, seed, set_up_customer)
}

test "nobody but its agent can tell that Ann has an unapproved interview" with scenarios {
  set_time_limit(5m)
  two_worlds.run(with_server, worlds => {
    (ann, al) = (sign_up("ann"), hire("al", "agent"))
    outsiders = [
      sign_up("bo"),
      hire("amy", "agent"),
      hire("hal", "handler"),
      log_in("boss"),
      anonymous(),
    ]
    secret = worlds.secretly(owner: ann, outsiders, () => {
      opened = path_of(open(al))
      _ = refer(al, opened, "MC-1")
      tell(ann, opened, side_impact)
    })

    path = "/interviews/{secret.text_at("interview.id")}"
    for outsider in outsiders {
      _ = approve(outsider, path, "a guess")
      _ = ask_to_correct(outsider, path)
      _ = ask(outsider, path, "member.from")
      _ = outsider.post("{path}/queries/1/reply", `{"text":"Yes."}`)
      _ = refer(outsider, path, "MC-2")
    }

    worlds.also_get(["/statements?reference=MC-1"])
  })
}

test "a handler can't tell that Ann is correcting her statement, or that she gave up"
    with scenarios {
  set_time_limit(5m)
  two_worlds.run(with_server, worlds => {
    ((ann, a), hal) = (begin_approved(pulling_out), hire("hal", "handler"))
    (bo, asked) = (sign_up("bo"), ask(hal, a, "other.to"))
    _ = refer(log_in("al"), a, "MC-1")
    secret = worlds.secretly(owner: ann, [hal, bo], () => {
      _ = ann.delete(correct(ann, a))
      say(ann, correct(ann, a), "other.manoeuvre", "turning_right")
    })

    for path in [a, "/interviews/{secret.text_at("interview.id")}"] {
      for outsider in [hal, bo] {
        for question in ["other.to", "other.manoeuvre"] { _ = ask(outsider, path, question) }
        _ = ask_to_correct(outsider, path)
        _ = reply_to(outsider, path, asked)
        _ = refer(outsider, path, "MC-2")
        _ = approve(outsider, path, "a guess")
        _ = outsider.delete("{path}/answers/other.manoeuvre")
      }
    }

    for outsider in [hal, bo] { _ = outsider.delete("/staff/ann") }
    worlds.also_get(["/statements?limit=1", "/statements?limit=1&reference=MC-1"])
  })
}
