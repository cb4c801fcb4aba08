// Signing up, logging in and out, and giving out jobs.
import server/scenarios { anonymous }
import ./steps { begin, hire, log_in, open, Opening, refer, say, send_name, sign_up, with_server }

test "only the administrator appoints staff" with scenarios {
  with_server(() => {
    (boss, ann) = (log_in("boss"), sign_up("ann"))
    expect ann.put("/staff/ann", `{"job":"handler"}`).status() == 403
    expect boss.put("/staff/nobody", `{"job":"handler"}`).status() == 404
    expect boss.put("/staff/ann", `{"job":"judge"}`).status() == 400
    expect boss.put("/staff/ann", `{"job":"handler"}`).status() == 204
  })
}

test "a name with an @ is refused at sign-up, and makes no account" with scenarios {
  with_server(() => {
    for name in ["ann.smith@example.com", "ann@home", "@ann"] {
      as_form =
        anonymous().post("/join", "name={name.percent_encode()}&password=a+long+password", :form)
      for refused in [send_name("/join", name), as_form] {
        expect refused.status() == 400
        expect refused.text_at("message").contains("choose a name without one")
      }

      expect send_name("/login", name).status() == 401
    }

    expect send_name("/join", "ann.smith").status() == 200
    expect open(hire("al", "agent"), Opening { member: "ann.smith" }).status() == 201
    expect log_in("boss").put("/staff/ann.smith", `{"job":"handler"}`).status() == 204
  })
}

test "whoever can sign up can be interviewed, and given a job" with scenarios {
  set_time_limit(120s)
  joints = "!\"#$%&'()*+,-./:;<=>?@[\\]^_`\{|}~ é\u{ff20}".char_list()
  with_server(() => {
    (boss, al) = (log_in("boss"), hire("al", "agent"))
    var joined = 0
    for name in joints.flat_map(c => ["{c}ann", "ann{c}", "ann{c}example.com"]) {
      if send_name("/join", name).status() == 400 { continue }
      expect open(al, Opening { member: name, layout: "crossroads" }).text_at("member") == name
      expect boss.put("/staff/{name.percent_encode()}", `{"job":"handler"}`).status() == 204
      joined += 1
    }

    expect joined > 90
  })
}

test "a dismissed agent loses their interviews, until they're made an agent again" with scenarios {
  with_server(() => {
    ((ann, path), al, boss) = (begin(), log_in("al"), log_in("boss"))
    expect boss.delete("/staff/al").status() == 204
    expect al.get(path).status() == 404
    expect say(ann, path, "member.from", "west").status() == 200

    expect boss.put("/staff/al", `{"job":"agent"}`).status() == 204
    shown = al.get(path)
    expect shown.text_at("answers.0.question") == "member.from"
    expect shown.text_at("answers.0.value") == "west"
    expect refer(al, path, "MC-1").text_at("reference") == "MC-1"
  })
}

test "logging out ends one session, and the health check needs none" with scenarios {
  with_server(() => {
    _ = sign_up("ann")
    (one, other) = (log_in("ann"), log_in("ann"))
    expect one.post("/logout", "").status() == 204
    expect one.get("/interviews").status() == 401 and other.get("/interviews").status() == 200
    expect anonymous().get("/healthz").status() == 200
    expect anonymous().get("/layouts").status() == 401
  })
}
