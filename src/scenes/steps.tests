// What people do in a scene. A step that returns a Reply leaves the caller to check it. Every step
// names an interview by its member's path, as in "/interviews/ID".
import json
import server/scenarios { Reply, TestClient, anonymous, as_user }
import ../main
import ./replies { path_of, step }

pub const admin_settings = ["ADMIN_NAME=boss", "ADMIN_PASSWORD=boss password"]

pub fn with_server(scene: fn()) { scenarios.run(main.main, settings: admin_settings, scene) }

// Accounts and jobs. The administrator is called "boss".

fn enter(path: Str, name: Str) -> TestClient {
  as_user(name).with_login(anonymous().post(path, "name={name}&password={name}+password", :form))
}

pub fn sign_up(name: Str) -> TestClient { enter("/join", name) }

pub fn log_in(name: Str) -> TestClient { enter("/login", name) }

pub fn hire(name: Str, job: Str) -> TestClient {
  client = sign_up(name)
  expect log_in("boss").put("/staff/{name}", json.object().put("job", job).finish()).status() == 204
  client
}

// Like `sign_up` or `log_in`, but it sends any name as JSON, and returns the reply.
pub fn send_name(path: Str, name: Str) -> Reply {
  anonymous()
    .post(path, json.object().put("name", name).put("password", "a long password").finish())
}

// Opening an interview.

// The body of a request to open an interview. A field that's none is left out.
pub data Opening is json.Json {
  member: Text = "ann",
  layout: Text = "t_junction",
  drives_on: Text = "left",
  rotation: Int? = none,
  road_names: Map<Text, Text>? = none,
}

pub fn road_named(compass_point: Str, name: Str) -> Map<Text, Text> {
  Map.of_pairs([(Text(compass_point), Text(name))])
}

pub fn open(agent: TestClient, opening: Opening = Opening {}) -> Reply {
  agent.post("/interviews", json.encode(opening))
}

// Returns Ann, and the path of an interview that Al has opened for her.
pub fn begin(opening: Opening = Opening {}) -> (TestClient, Text) {
  ann = sign_up("ann")
  (ann, path_of(open(hire("al", "agent"), opening)))
}

// An interview's id, and the path by which a handler reads it.

pub fn id_in(path: Str) -> Text { path.trim_prefix("/interviews/") }

pub fn as_statement(path: Str) -> Text { "/statements/{id_in(path)}" }

// Answering and approving.

pub fn say(member: TestClient, path: Str, question: Str, value: Str) -> Reply {
  member.put("{path}/answers/{question}", json.object().put("value", value).finish())
}

// Answers "unsure" to each question that's still asked, and returns the last reply.
pub fn finish(member: TestClient, path: Str) -> Reply {
  var reply = member.get(path)
  while reply.text_at("status") == "asking" { reply = say(member, path, step(reply), "unsure") }
  reply
}

pub fn approve(member: TestClient, path: Str, fingerprint: Str) -> Reply {
  member.post("{path}/approval", json.object().put("fingerprint", fingerprint).finish())
}

pub fn approve_as_shown(member: TestClient, path: Str) -> Reply {
  approve(member, path, member.get(path).text_at("fingerprint"))
}

// Corrections.

pub fn ask_to_correct(client: TestClient, path: Str) -> Reply {
  client.post("{path}/correction", "")
}

// Returns the correction's path.
pub fn correct(member: TestClient, path: Str) -> Text {
  opened = ask_to_correct(member, path)
  expect opened.status() == 201 and opened.text_at("corrects") == id_in(path)
  path_of(opened)
}

// Corrects one answer and approves that. Returns the correction's path.
pub fn approve_correction(member: TestClient, path: Str, question: Str, value: Str) -> Text {
  correction = correct(member, path)
  _ = say(member, correction, question, value)
  expect approve_as_shown(member, correction).status() == 204
  correction
}

// Queries.

pub fn ask(
  handler: TestClient,
  path: Str,
  question: Str,
  text: Str = "See the photographs.",
) -> Reply {
  body = json.object().put("question", question).put("text", text).finish()
  handler.post("{as_statement(path)}/queries", body)
}

pub fn reply_to(client: TestClient, path: Str, query: Reply, text: Str = "Yes.") -> Reply {
  client.post(
    "{path}/queries/{query.text_at("id")}/reply",
    json.object().put("text", text).finish(),
  )
}

// References, and a handler's list.

pub fn refer(client: TestClient, path: Str, reference: Str) -> Reply {
  client.put("{path}/reference", json.object().put("reference", reference).finish())
}

// Follows a handler's list to its end, a page of one at a time. `more` is any other parameters,
// each after an ampersand.
pub fn listed(handler: TestClient, more: Str = "") -> List<Text> {
  var page = handler.get("/statements?limit=1{more}"), paths = List<Text>()
  if page.body == `{"statements":[],"next":null}` { return paths }
  loop {
    paths.push("/interviews/{page.text_at("statements.0.id")}")
    if page.json_at("next") == "null" { return paths }
    page = handler.get("/statements?limit=1{more}&from={page.text_at("next").percent_encode()}")
  }
}

pub fn look_up(handler: TestClient, reference: Str) -> List<Text> {
  listed(handler, "&reference={reference.percent_encode()}")
}
