// These tests run the real server on a simulated network, disk and clock.
import server/scenarios { TestClient, anonymous, as_user }

fn with_server(scene: fn()) {
  scenarios.run(main, settings: ["ADMIN_NAME=boss", "ADMIN_PASSWORD=boss password"], scene)
}

fn enter(path: Str, name: Str) -> TestClient {
  as_user(name).with_login(anonymous().post(path, "name={name}&password={name}+password", :form))
}

fn sign_up(name: Str) -> TestClient { enter("/join", name) }
fn log_in(name: Str) -> TestClient { enter("/login", name) }

test "only the administrator appoints staff" with scenarios {
  with_server(() => {
    (boss, ann) = (log_in("boss"), sign_up("ann"))
    expect ann.put("/staff/ann", `{"job":"handler"}`).status() == 403
    expect boss.put("/staff/nobody", `{"job":"handler"}`).status() == 404
    expect boss.put("/staff/ann", `{"job":"judge"}`).status() == 400
    expect boss.put("/staff/ann", `{"job":"handler"}`).status() == 204
  })
}
