// Data that an earlier release saved.
import codec
import sha256
import server/auth
import server/http
import server/members
import server/saved_state
import server/scenarios { TestClient, kill, start }
import server/verbs { Verbs }
import ../access
import ../main
import ../state { Approval, database }
import ./replies { changes_in, is_refused, queries_in, step }
import ./steps {
  admin_settings, approve, approve_as_shown, as_statement, ask, correct, finish, hire, log_in,
  look_up, refer, say, send_name,
}
import ./stories { begin_told, cut_corner, head_on }

// What an earlier release really drafted from the answers in `head_on`.
const old_statement_file: Str = embed "old_statement.json"
const old_statement = old_statement_file.trim()

// And what one drafted from those in `cut_corner`, with the member unsure of their place.
const old_cut_corner_file: Str = embed "old_cut_corner.json"
const old_cut_corner = old_cut_corner_file.trim()

// Stands in for an earlier release, which let a name have an @. It can't draft as that one did, so
// an approval's body is the statement to save.
fn earlier_release() {
  with saved_state.Store = database.open() {
    http.serve("127.0.0.1", 8090, http.Config {}, sign_in, http.coded_errors, router => {
      router.write("POST /interviews/:id/approval", approve_old_statement)
      router.with(members.slow, group => group.write("POST /join", join_under_any_name))
    }, store: database.upkeep())
  }
}

fn sign_in(request: http.SignInRequest) -> auth.SignIn<Text> {
  members.identify_caller(request, database.members())
}

fn approve_old_statement(
  caller: http.SignedIn<Text>,
  request: http.Request,
  id: Str,
  body: http.Body,
) -> http.Response {
  statement_json = body.bytes.utf8() else panic("a statement is text")
  database.write(request, caller, (state, tx) => {
    access.change_own(edit state, access.writer_for(state, tx), id, interview => {
      interview.approval = Approval { statement_json, at: tx.now }
    })

    http.empty(204)
  })
}

fn join_under_any_name(_: http.Anyone<http.NoLimit>, request: http.Request) -> http.Response {
  members.sign_up_by_name(request, database)
}

fn either_release() -> u8 {
  if Env.get("RELEASE") != "earlier" { return main.main() }
  earlier_release() catch _ { return 1 }
  0
}

fn approve_under_earlier_release(member: TestClient, path: Str, statement_json: Str) {
  kill()
  start(["RELEASE=earlier"])
  expect member.post("{path}/approval", statement_json).status() == 204
  kill()
  start(["RELEASE=this"])
}

// Returns Ann, Hal and the path of an interview that she approved under the earlier release.
fn approve_long_ago() -> (TestClient, TestClient, Text) {
  (ann, path) = begin_told(head_on)
  hal = hire("hal", "handler")
  approve_under_earlier_release(ann, path, old_statement)
  (ann, hal, path)
}

test "an approved statement stays as it was, though its answers would now bring a question"
    with scenarios {
  scenarios.run(either_release, settings: admin_settings, () => {
    (ann, hal, path) = approve_long_ago()
    if each(false, true) {
      expect refer(log_in("al"), path, "MC-1").status() == 200 and look_up(hal, "MC-1") == [path]
    }

    expect step(ann.get(path)) == "approved" and ann.get(path).json_at("next_question") == "null"
    for shown in [ann.get(path), hal.get(as_statement(path))] {
      expect shown.json_at("statement") == old_statement
      expect shown.text_at("fingerprint") == codec.hex(sha256.sha256(old_statement))
    }

    expect is_refused(say(ann, path, "other.lane", "own_side"), "approved")
  })
}

test "a statement from an earlier release is queried, and corrected under today's rules"
    with scenarios {
  scenarios.run(either_release, settings: admin_settings, () => {
    (ann, hal, a) = approve_long_ago()
    expect ask(hal, a, "other.lane").status() == 201
    b = correct(ann, a)
    expect step(ann.get(b)) == "other.lane" and is_refused(approve(ann, b, ""), "not_ready")

    // Today's introduction is longer, but that's no change.
    _ = say(ann, b, "other.lane", "unsure")
    expect changes_in(say(ann, b, "other.next_lane", "unsure")).is_empty()

    _ = ann.delete("{b}/answers/other.next_lane")
    said = say(ann, b, "other.lane", "oncoming_side")
    expect changes_in(said) == ["other.lane: inferred oncoming_side to stated oncoming_side"]
    expect old_statement.contains(said.json_at("statement.changes.0.before"))
    expect approve_as_shown(ann, b).status() == 204
    expect queries_in(ann.get(b)) == ["other.lane corrected"]
    expect hal.get(as_statement(a)).json_at("statement") == old_statement
  })
}

test "an approved inference that would no longer be made stays as it was, and can be corrected"
    with scenarios {
  scenarios.run(either_release, settings: admin_settings, () => {
    ((ann, a), hal) = (begin_told(cut_corner), hire("hal", "handler"))
    _ = say(ann, a, "member.place", "unsure")
    approve_under_earlier_release(ann, a, old_cut_corner)

    b = correct(ann, a)
    _ = say(ann, b, "member.place", "before_junction")
    expect changes_in(finish(ann, b))
      .has("member.place: inferred in_junction to stated before_junction")
    expect approve_as_shown(ann, b).status() == 204

    for shown in [ann.get(a), hal.get(as_statement(a))] {
      expect shown.json_at("statement") == old_cut_corner
      expect shown.text_at("fingerprint") == codec.hex(sha256.sha256(old_cut_corner))
    }
  })
}

test "someone who signed up with an @ under an earlier release still logs in" with scenarios {
  scenarios.run(either_release, settings: ["RELEASE=earlier"], () => {
    expect send_name("/join", "ann@example.com").status() == 200
    kill()
    start(["RELEASE=this"])
    expect send_name("/login", "ann@example.com").status() == 200
  })
}
