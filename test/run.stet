// A check of the built server, on real sockets and files. It runs in an empty folder, with the
// program's path in PROGRAM, a free port in PORT, and its address in URL.
//
// It takes the costliest interview there is: the widest layout, the longest road names and
// reference, and a member who is unsure of everything, so that no movement is ever ruled out. Each
// line then gets the longest query, and the statement is corrected.
import exec
import json { Json }
import settings
import tasks
import web

data Session is Json { token: Text }
data Named is Json { id: Text }
data Line { question: Text }
data Statement is Json { text: Text, lines: List<Line> }
data Query { id: Text, status: Text }

data Progress is Json {
  status: Text,
  next_question: Named?,
  statement: Statement?,
  fingerprint: Text?,
}

data Approved is Json { statement: Statement, queries: List<Query> }
data Listed is Json { statements: List<Named> }

const password = "a long password"

// Starts the server, and waits until it says that it's ready.
fn start() -> exec.Child {
  program = settings.program("PROGRAM") else panic("PROGRAM isn't set")
  options = exec.Start {
    output: :pipe,
    error: :inherit,
    overrides: exec.any_environment(),
    settings: [
      exec.EnvVar { name: "ADMIN_NAME", value: "boss" },
      exec.EnvVar { name: "ADMIN_PASSWORD", value: "a long password" },
    ],
  }

  :started(server) = exec.start(program, options) else panic("the server didn't start")
  if Exec.stream(server, :output)?.next() is none { panic("the server didn't start") }
  server
}

fn enter(path: Url, name: Str) -> web.Client {
  url = settings.url("URL") else panic("URL isn't set")
  var api = web.Client { site: web.site(url) }
  login = json.object().put("name", name).put("password", password).finish()
  token = api.post_json<Session>(path, login).token
  api.auth = web.bearer_from_secret(copy token, url)
  api
}

fn send(api: web.Client, method: Literal, path: Url, field: Str, value: Str) -> web.Response {
  body = json.object().put(field, value).finish()
  api.request(path, web.Request { method, body: :bytes("application/json", body.into_bytes()) })
}

fn say(api: web.Client, id: Str, question: Str, value: Str) -> Progress {
  json.decode<Progress>(
    send(api, "PUT", "/interviews/{id}/answers/{question}", "value", value).body
  )
}

fn open_widest(agent: web.Client) -> Text {
  var names = json.object()
  for road in ["north", "east", "south", "west"] { names = names.put(road, "𝕊".repeat(80)) }
  opening = json.object()
    .put("member", "ann")
    .put("layout", "wide_crossroads")
    .put("drives_on", "left")
    .put("rotation", 359)
    .object("road_names", names)
  agent.post_json<Named>("/interviews", opening.finish()).id
}

// Returns the approved correction's id.
fn query_and_correct(member: web.Client, handler: web.Client, id: Str) -> Text {
  longest = "𝕊".repeat(500)
  for line in handler.get_json<Approved>("/statements/{id}").statement.lines {
    body = json.object().put("question", line.question).put("text", longest).finish()
    query = handler.post_json<Named>("/statements/{id}/queries", body).id
    _ = send(member, "POST", "/interviews/{id}/queries/{query}/reply", "text", longest)
    _ = handler.post_json<Named>("/statements/{id}/queries", body)
  }

  correction = member.post_json<Named>("/interviews/{id}/correction", "\{}").id
  fingerprint = say(member, correction, "member.motion", "forward").fingerprint
    else panic("the correction has no statement")
  _ = send(member, "POST", "/interviews/{correction}/approval", "fingerprint", fingerprint)
  correction
}

fn main() {
  var server = start()
  boss = enter("/login", "boss")
  (ann, al, hal) = (enter("/join", "ann"), enter("/join", "al"), enter("/join", "hal"))
  _ = send(boss, "PUT", "/staff/al", "job", "agent")
  _ = send(boss, "PUT", "/staff/hal", "job", "handler")
  id = open_widest(al)
  _ = send(al, "PUT", "/interviews/{id}/reference", "reference", "M".repeat(30))

  // The fewer the answers, the longer each search for a conflict takes.
  _ = say(ann, id, "member.motion", "stopped")
  if say(ann, id, "other.motion", "stopped").status != "conflict" { panic("no conflict is shown") }
  _ = say(ann, id, "member.motion", "unsure")

  var progress = say(ann, id, "other.motion", "unsure")
  while progress.next_question is some(question) { progress = say(ann, id, question.id, "unsure") }
  fingerprint = progress.fingerprint else panic("there's no statement")

  views = tasks.map_index(8, _ => ann.get_json<Progress>("/interviews/{id}"))
  if views.any(view => view != progress) { panic("the same answers gave different statements") }
  _ = send(ann, "POST", "/interviews/{id}/approval", "fingerprint", fingerprint)

  correction = query_and_correct(ann, hal, id)

  // The approvals, the queries and the reference are really on the disk.
  _ = exec.stop(server, :kill, 0s)
  server = start()
  if hal.get_json<Approved>("/statements/{id}").statement != progress.statement {
    panic("the handler reads another statement")
  }

  queries = hal.get_json<Approved>("/statements/{correction}").queries
  counts = ["replied", "open", "corrected"].map(status => queries.count(it => it.status == status))
  if counts != [18, 17, 1] { panic("the queries aren't as they were left") }

  found = hal.get_json<Listed>("/statements?reference={"m".repeat(30)}").statements
  if found != [Named { id: correction }] { panic("the reference doesn't find the correction") }

  if exec.stop(server, :term, 10s) is not :exited(0) { panic("the server didn't stop cleanly") }
}
