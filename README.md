# Collision Statement Interview

After a minor crash, drivers often muddle their lefts and rights. This HTTP service helps a motoring club take a clear statement from its member. It asks where each vehicle came from, what it was doing and where it was touched, and checks that those answers fit together at that junction. It then drafts a plain statement and a diagram, which mark whatever was inferred and blame nobody.

Three people take part:

- **The agent** chooses the junction's layout, opens the interview and records the insurer's claim reference. They can't answer for the member, so "stated" always means that the member said it.
- **The member** answers the questions and approves the statement. They can correct it later.
- **The claims handler** reads the statement once it's approved, and can query its lines.

An administrator gives agents and handlers their jobs. NOTES.md has the finer rules, and AGENTS.md shows a programmer where things are.

## Running an interview

Build the server and start it:

    stet build
    ADMIN_NAME=boss ADMIN_PASSWORD='boss password' tmp/main

It listens on `HOST` and `PORT` (127.0.0.1:8080), and keeps its data in the folder `DATA` (data/). Then run this in another shell. It needs bash, curl 7.82 or later, Python 3 and a server with no data yet.

```bash
url=${URL:-http://127.0.0.1:8080}
call() { curl -s -X "$2" "$url$3" ${1:+-H "Authorization: Bearer $1"} ${4:+--json "$4"}; }
field() { python3 -c 'import json,sys; v=json.load(sys.stdin)
for k in sys.argv[1:]: v=v[int(k) if k.isdigit() else k]
print(v)' "$@"; }
enter() { call "" POST "$1" "{\"name\":\"$2\",\"password\":\"$2 password\"}" | field token; }

# Ann is the member. The administrator makes Al an agent, and Hal a handler.
boss=$(enter /login boss) ann=$(enter /join ann) al=$(enter /join al) hal=$(enter /join hal)
call "$boss" PUT /staff/al '{"job":"agent"}'
call "$boss" PUT /staff/hal '{"job":"handler"}'

# Al opens an interview for Ann.
id=$(call "$al" POST /interviews '{"member":"ann","layout":"t_junction","drives_on":"left",
  "road_names":{"south":"Mill Lane"}}' | field id)
say() { call "$ann" PUT "/interviews/$id/answers/$1" "{\"value\":\"$2\"}"; }

# Ann answers, and each reply has the next question. She gets the side of her dent wrong.
say member.from west | field next_question id
say member.manoeuvre going_straight | field next_question id
say member.motion forward | field next_question id
say member.touched left | field next_question id
say other.from south | field next_question id
say other.manoeuvre turning_right | field next_question id
say other.motion forward | field next_question id
say other.touched front | field status

# She mends that answer, and is asked two more questions.
say member.touched right | field next_question id
say member.lane own_side | field next_question id
fingerprint=$(say other.lane unsure | field fingerprint)

# She approves the statement that she was shown, and Hal reads three of its lines.
call "$ann" POST "/interviews/$id/approval" "{\"fingerprint\":\"$fingerprint\"}"
for line in 9 14 15; do call "$hal" GET "/statements/$id" | field statement lines $line text; done
```

It prints this:

```text
member.manoeuvre
member.motion
member.touched
other.from
other.manoeuvre
other.motion
other.touched
conflict
member.lane
other.lane
The other vehicle came from the road to the south ("Mill Lane").
[Inferred] The other vehicle was bound for the road to the east.
It isn't known which lane the other vehicle started from.
```

To read the whole statement, run `call "$hal" GET "/statements/$id" | field statement text`.

## Routes

| Route | Who | What it does |
|-|-|-|
| `POST /join`, `/login` | anyone | Takes a `name` and `password`, and returns a bearer `token` |
| `POST /logout` | signed in | Ends that token's session |
| `GET /healthz` | anyone | Says that the server is up |
| `PUT`, `DELETE /staff/:name` | administrator | Gives someone the `job` of `agent` or `handler`, or takes it away |
| `GET /layouts` | signed in | Lists the T-junctions, crossroads and roundabout |
| `POST /interviews` | agent | Takes `member`, `layout` and `drives_on`. It may have a `rotation` in degrees clockwise, and `road_names` by compass point after that rotation |
| `PUT /interviews/:id/reference` | its agent | Sets or replaces the claim's `reference` at any time, and returns the summary |
| `GET /interviews` | member, agent | Lists their own, newest first |
| `GET /interviews/:id` | its member or agent | Shows the `answers`, the `movements` that fit, the `queries` and a `status` |
| `GET /interviews/:id/questions` | its member or agent | Lists the layout's questions, with their options |
| `PUT`, `DELETE /interviews/:id/answers/:question` | its member | Gives a `value`, which may be `unsure`, or withdraws it, and then shows the interview |
| `POST /interviews/:id/approval` | its member | Takes the `fingerprint`. Gets 409 `not_ready`, `changed` or `approved`, or `unchanged` for a correction with no changes |
| `DELETE /interviews/:id` | its member, or its agent while it has no answers | Discards one that isn't approved |
| `POST /interviews/:id/correction` | its member | Opens a new interview with a copy of an approved one's answers, which supersedes it once it's approved. Gets 409 `not_approved`, `superseded` or `being_corrected` |
| `GET /statements` | handler | Lists each statement's latest approved version, latest first. With `reference`, it lists those whose whole current reference matches, ignoring case |
| `GET /statements/:id` | handler | Shows any approved version, with its `fingerprint` and the `queries` |
| `POST /statements/:id/queries` | handler | Takes the `question` of one of its lines, and a `text`. Gets 409 `superseded` or `already_open` |
| `POST /interviews/:id/queries/:query/reply` | its member | Takes a `text`, which handlers may then read, and closes the query. Gets 409 `closed` |

**An interview's `status`** is `asking` with a `next_question`, `conflict` with the `conflicts`, or `ready` or `approved` with a `statement` and its `fingerprint`. Its summary has `corrects`, `superseded_by` and `reference`, any of which may be null, and counts its `open_queries`. A list takes a `limit` of 1 to 200, and `from`, which is the previous page's `next`.

**A statement** has its `text`, its `lines` (each `stated`, `inferred` or `unknown`) and a `diagram`. A correction's also has `changes`, each with the `question` and the line `before` and `after`. A draft's text begins with its reference, if it has one. An approved text never changes, so a reference that's set later is only in the summary and the lookup.

**A diagram** has the junction, its roads and a `sketch`, with the point of `contact` and each vehicle's `centre`, `heading`, `outline` and `path`. Coordinates are centimetres east (`x`) and north (`y`) of the junction's centre, and headings are compass bearings. The sketch is null if it would have to guess at the oncoming side or a U-turn, or put a vehicle on a road that it didn't use, and the statement then says why.

**Queries** come oldest first. Each has its `id`, the `statement` that it was put on, its `question` and `text`, a `status` (`open`, `replied` or `corrected`) and a `reply`.

## Limits

Three rare kinds of true account don't fit. Such an account is shown as a conflict, and part of one could lead to a wrong inference. Allowing more contacts would catch fewer muddled lefts and rights.

- An end that swings wide may graze a vehicle, nearly always one that's standing still. That's about one simulated collision in a million, or one in 15,000 of those with a cut corner or a change of lanes inside the junction.
- A vehicle that's turning inside the junction may be dented just outside it. That's about one in 500, so the question tells the member to say that they're unsure at the very edge.
- A U-turn may end in the lane where it began.

A statement can mislead in these ways:

- A vehicle that made a U-turn short of the junction can be inferred to have been touched in it.
- Near the junction's edge, a statement can give the two vehicles different places.
- A sketch can put a vehicle's centre on the island or just past a kerb.

The service has these limits too:

- A member is known only by their account's name, and anyone may sign up under a name that's free. A name with an `@` gets 400 `bad_name`, since the service can't tell whose an email address is. An older account with such a name still logs in, but can't be interviewed or given a job.
- No route changes a password.
- Staff can act on their own collision.
- Nobody can set a reference while its agent is dismissed.
- A misspelt lookup parameter, such as `?ref=`, lists every statement.
- A lookup goes through the handler's whole list, which takes about 50 ms for 20,000 statements.
- A query may contain control characters, so whatever shows it must escape them.

## What's proved, and what's only tested

`stet prove` shows that something holds for every input, while `stet test` tries examples. The numbers below are those of the rules in NOTES.md.

**It isn't proved that every real collision fits (3, 4, 13).** The service searches positions for the two vehicles, and answers "fit" if it finds one. It misses the rare kinds under Limits, so an inference can be false even if the member told the truth. The tests drive two rectangles along smooth paths until they touch, and 48,000 of those true accounts have to fit. So do hundreds of cut corners, late changes of lane and clipped mirrors on each layout that can have them. Nobody who handles claims has checked it against real cases.

**Nor is it proved that impossible collisions don't fit (2).** That rests on everyday examples. The search errs toward allowing a contact, so with only the main answers, it caught a dent on the wrong side in about 7% of simulated collisions.

The proofs cover the functions that the routes call, and every change to saved data. They trust the server library, and say nothing of a call that panics or of what an earlier release drafted. Within those bounds, this is proved:

- **Rotation (1).** Turning the junction on the map changes neither an interview's status nor its next question.
- **Answers (2).** Giving or withdrawing an answer changes no other, and only the member can change or discard their answers. An unapproved interview shows a conflict exactly when nothing fits, and each conflict is a group of the member's answers that wouldn't fit even without the rest.
- **Questions (3, 8).** The search keeps no position that goes against an answer. Each follow-up separates two accounts that still fit, unless it asks about a lane that would be inferred to be the oncoming side. That side is inferred only if the member was unsure of that lane, or gave that side as the same vehicle's other lane.
- **Findings (4).** A statement has a line for each of the layout's questions. A line counts as stated exactly when the member said it. An inferred one begins "[Inferred]", and what it infers is true of every position that the search kept.
- **Approval (6).** Only the member approves, by sending the fingerprint of the statement that their answers and reference give at that moment. An approved interview is never changed or removed.
- **Privacy (7, 10).** Only its member, its agent while they hold that job, and a handler once it's approved can read an interview. Anyone else who asks for it by its id is refused as if it didn't exist, though that says nothing of timing.
- **Corrections (9).** Only the member opens one, and it begins as a copy of what they approved. A line is among its `changes` exactly when its basis differs, or it states or infers another value.
- **Queries (11).** Only a handler adds one, and only its member closes it. It's never removed or reworded.
- **References (12).** Only the interview's agent sets one. It changes no answer, conflict, status or next question, and only puts a heading before a draft's text.

`stet prove --list-claims` also lists the finer claims, such as those about which dents can meet.

All of this is only tested:

- The search has every path through a junction, and pairs the two vehicles correctly (3).
- Rotation changes nothing in a statement but its compass points and coordinates (1).
- A conflict needs each of its answers, and the other answers fit (2).
- The text is made of the lines, and each says what was found. Both vehicles get the same words, and none is on a list of blaming ones (4, 5). Roads' names and references are the agent's own words, and aren't checked for blame.
- The sketch keeps its rules, and is withheld only if no position would (8).
- A handler is shown the statement that was approved, even by an earlier release, and a different statement has a different fingerprint (6, 9).
- No list or other reply gives away an unapproved interview or correction (7, 10).
- An earlier version's lines are read back correctly. Approving a correction closes just the queries about its changes, and takes that version off the handlers' list (9, 11).
- A handler's words never enter a statement (11), and a lookup finds the right statements (12).
- Each route accepts a valid request, and passes on the real caller and what they sent.
- Requests can overlap, and an approval survives crashes and disk faults (2, 6).

Three more rules are checked on every change, and not proved. Only the administrator gives out jobs, a version has at most one correction, and a question has at most one open query.
