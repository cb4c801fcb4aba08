// These tests run the real server on a simulated network, disk and clock.
import json
import server/scenarios { Reply, TestClient, anonymous, as_user }

fn with_server(scene: fn()) {
  scenarios.run(main, settings: ["ADMIN_NAME=boss", "ADMIN_PASSWORD=boss password"], scene)
}

fn enter(path: Str, name: Str) -> TestClient {
  as_user(name).with_login(anonymous().post(path, "name={name}&password={name}+password", :form))
}

fn sign_up(name: Str) -> TestClient { enter("/join", name) }
fn log_in(name: Str) -> TestClient { enter("/login", name) }

test "only the administrator appoints staff" with scenarios {
  with_server(() => {
    (boss, ann) = (log_in("boss"), sign_up("ann"))
    expect ann.put("/staff/ann", `{"job":"handler"}`).status() == 403
    expect boss.put("/staff/nobody", `{"job":"handler"}`).status() == 404
    expect boss.put("/staff/ann", `{"job":"judge"}`).status() == 400
    expect boss.put("/staff/ann", `{"job":"handler"}`).status() == 204
  })
}

fn hire(name: Str, job: Str) -> TestClient {
  client = sign_up(name)
  expect log_in("boss").put("/staff/{name}", json.object().put("job", job).finish()).status() == 204
  client
}

// `more` is any other members of the request's JSON, each after a comma.
fn open(agent: TestClient, member: Str, more: Str = "") -> Reply {
  agent.post(
    "/interviews",
    `{"member":"` + member + `","layout":"t_junction","drives_on":"left"` + more + "}",
  )
}

test "an agent opens an interview, which only they and the member can find" with scenarios {
  with_server(() => {
    (al, amy, ann, bo) = (hire("al", "agent"), hire("amy", "agent"), sign_up("ann"), sign_up("bo"))
    expect al.get("/layouts").text_at("layouts.0.id") == "t_junction"
    expect open(bo, "ann").status() == 403
    expect open(hire("hal", "handler"), "ann").status() == 403

    id = open(al, "ann").text_at("id")
    for client in [al, ann] {
      expect client.get("/interviews").text_at("interviews.0.id") == id
    }

    for client in [amy, bo] {
      expect client.get("/interviews").int_at("interviews.size") == 0
    }

    expect log_in("boss").delete("/staff/al").status() == 204
    expect al.get("/interviews").int_at("interviews.size") == 0
    expect open(al, "ann").status() == 403
  })
}

test "an opening has to name a member, and roads that the rotated layout has" with scenarios {
  with_server(() => {
    al = hire("al", "agent")
    expect open(al, "ann").text_at("field") == "member"
    _ = sign_up("ann")
    expect open(al, "ann", `,"rotation":360`).status() == 400
    expect open(al, "ann", `,"road_names":{"south":"A1\nB2"}`).status() == 400
    expect open(al, "ann", `,"road_names":{"north":"A1"}`).text_at("field") == "road_names"
    expect open(al, "ann", `,"rotation":180,"road_names":{"north":"A1"}`).status() == 201
  })
}
