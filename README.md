# Collision Statement Interview

An HTTP service that helps a motorist describe a minor collision. A club's agent chooses a junction layout. The service asks the member where each vehicle came from, what it was doing and where it was touched, keeps the lane movements that fit, and asks whichever further questions separate them, or say where along them the contact was. It also asks before it infers that a vehicle was on the oncoming side. The member approves a plain statement with diagram coordinates, and a claims handler reads it. The handler can query a line, and the member can reply or approve a correction. The agent can record the insurer's claim reference, by which the handler looks a statement up. NOTES.md has the finer rules.

## Running it

    stet build
    ADMIN_NAME=boss ADMIN_PASSWORD='boss password' tmp/main

It listens on `HOST` and `PORT` (127.0.0.1:8080), and keeps its data in `DATA` (data/). Here is a whole interview, in another shell:

```sh
call() { curl -s -X "$2" "127.0.0.1:8080$3" ${1:+-H "Authorization: Bearer $1"} ${4:+--json "$4"}; }
field() { python3 -c 'import json,sys; v=json.load(sys.stdin)
for k in sys.argv[1:]: v=v[k]
print(v)' "$@"; }
enter() { call "" POST "$1" "{\"name\":\"$2\",\"password\":\"$2 password\"}" | field token; }

boss=$(enter /login boss) ann=$(enter /join ann) al=$(enter /join al) hal=$(enter /join hal)
call "$boss" PUT /staff/al '{"job":"agent"}'
call "$boss" PUT /staff/hal '{"job":"handler"}'

id=$(call "$al" POST /interviews '{"member":"ann","layout":"t_junction","drives_on":"left",
  "road_names":{"south":"Mill Lane"}}' | field id)
say() { call "$ann" PUT "/interviews/$id/answers/$1" "{\"value\":\"$2\"}"; }

say member.from west | field next_question text
say member.manoeuvre going_straight | field status
say member.motion forward | field status
say member.touched left | field status
say other.from south | field status
say other.manoeuvre turning_right | field status
say other.motion forward | field status
say other.touched front | field conflicts    # That vehicle came from Ann's right.
say member.touched right | field next_question text
say member.lane own_side | field next_question text
fingerprint=$(say other.lane unsure | field fingerprint)

call "$ann" POST "/interviews/$id/approval" "{\"fingerprint\":\"$fingerprint\"}"
call "$hal" GET "/statements/$id" | field statement text
```

## Routes

| Route | Who | What it does |
|-|-|-|
| `POST /join`, `/login`, `/logout` | anyone | Accounts. The first two take `name` and `password`, and return a bearer `token` |
| `PUT`, `DELETE /staff/:name` | administrator | Gives someone the `job` of `agent` or `handler`, or takes it away |
| `GET /layouts` | signed in | The T-junctions, crossroads and roundabout to choose from |
| `POST /interviews` | agent | Takes `member`, `layout` and `drives_on`. It may have a `rotation` in degrees clockwise, and `road_names` by compass point after that rotation |
| `PUT /interviews/:id/reference` | its agent | Sets or replaces the claim's `reference` at any time, for all of the statement's versions. Replies with the summary |
| `GET /interviews` | member, agent | Their own, newest first |
| `GET /interviews/:id` | its member or agent | The `answers`, the `movements` that fit, and a `status`: `asking` with a `next_question`, `conflict` with the `conflicts`, or `ready` or `approved` with a `statement` and its `fingerprint`. It also has the `queries`, oldest first |
| `GET /interviews/:id/questions` | its member or agent | Every question of its layout, with its options |
| `PUT`, `DELETE /interviews/:id/answers/:question` | its member | Gives a `value`, which may be `unsure`, or withdraws it. Replies as `GET /interviews/:id` does |
| `POST /interviews/:id/approval` | its member | Takes the `fingerprint`. Gets 409 `not_ready`, `changed` or `approved` if that statement can't be approved now, or `unchanged` if it's a correction with no changes |
| `DELETE /interviews/:id` | its member, or its agent while it has no answers | Discards one that isn't approved |
| `POST /interviews/:id/correction` | its member | Opens a new interview with a copy of an approved one's answers. Gets 409 `not_approved`, `superseded` or `being_corrected` |
| `GET /statements` | handler | The latest approved version of each statement, latest first. With `reference`, just those whose whole reference matches, ignoring case |
| `GET /statements/:id` | handler | Any approved version, with its `fingerprint` and the `queries` |
| `POST /statements/:id/queries` | handler | Takes the `question` of one of its lines, and a `text`. Gets 409 `superseded` or `already_open` |
| `POST /interviews/:id/queries/:query/reply` | its member | Takes a `text`, which handlers may then read, and closes the query. Gets 409 `closed` |

A list takes `limit`, and `from`, which is the previous page's `next`. An interview's summary has `corrects` and `superseded_by`, each an id or null, counts its `open_queries`, and has the current `reference`, or null.

A statement has its `text`, its `lines` (each `stated`, `inferred` or `unknown`) and a `diagram`. Coordinates are centimetres east (`x`) and north (`y`) of the junction's centre, and headings are compass bearings. The diagram has the junction, its roads, and a `sketch` with the point of `contact` and each vehicle's `centre`, `heading`, `outline` and `path`. The `sketch` is null if it can't be drawn without putting a vehicle on the oncoming side or on a road that it didn't use, or assuming a U-turn that the statement leaves open, and the statement then says why.

A drafted statement's `text` begins with a line that gives its reference, if it has one. An approved one never changes, so if the reference is set or replaced later, the text still reads as it was approved. The summary and the lookup always have the current one.

A correction's statement also has `changes`, each with the `question` and the whole line `before` and `after`. A query has its `id`, the `statement` that it was put on, its `question` and `text`, a `status` (`open`, `replied` or `corrected`) and a `reply`.

## Limits

Three rare kinds of true account don't fit. Such an account is shown as a conflict, and part of one could lead to a wrong inference. Allowing more contacts would catch fewer muddled lefts and rights.

- An end that swings wide may graze a vehicle, nearly always one that's standing still. That's about one simulated collision in a million, or one in 15,000 of those with a cut corner or a change of lanes inside the junction.
- A vehicle that's turning inside the junction may be dented just outside it. That's about one in 500, so the question tells the member to say that they're unsure at the very edge.
- A U-turn may end in the lane where it began.

A statement can mislead in these ways:

- A vehicle that made a U-turn short of the junction can be inferred to have been touched in it.
- Near the junction's edge, a statement can give the two vehicles different places.
- A sketch can put a vehicle's centre on the island or just past a kerb.

The service has these limits too:

- A member is known only by their account's name, and anyone may sign up under a name that's free. A name with an `@` gets 400 `bad_name`, since the service can't tell whose an email address is. An older account with such a name still logs in, but can't be interviewed or given a job.
- No route changes a password.
- Staff can act on their own collision.
- Nobody can set a reference while its agent is dismissed.
- A misspelt lookup parameter, such as `?ref=`, lists every statement.
- A lookup goes through the handler's whole list, which takes about 50 ms for 20,000 statements.
- A query may contain control characters, so whatever shows it must escape them.

## What's proved

The numbers are those of the rules in NOTES.md. "The search" is the code that tries positions for the two vehicles, and keeps those that fit the answers. Four gaps apply throughout:

- An account "fits" if the search says so. That it finds every real collision isn't proved, and it misses some: see Limits. So an inference can be false even if the member told the truth.
- The proofs cover the functions that the routes call, and every change to saved data. It's only tested that each route passes on the real caller and what they sent, and that it accepts a valid request.
- What's proved of a statement's contents holds for those that this release drafts. One that an earlier release approved stays as it was.
- A proof says nothing of a call that panics.

With those gaps, this is proved:

- **Left and right (1).** Turning the junction on the map changes neither an interview's status nor which question comes next. That it changes no line of the statement is only tested.
- **Two dents (1).** Whether two dents fit doesn't change if the vehicles are swapped, if the junction is given a quarter turn, or if two vehicles at one point are both turned by a multiple of 45°, unless one is sweeping across a road's mouth. Two stopped vehicles never fit. Nor do two left sides, or two right sides, of vehicles that point the same way. Two that keep to their lanes touch only at a point that they share, or when each is beside a centre line, and dented on the side or a corner that faces it. Which positions are beside one is only tested. The search uses a faster form of this rule, and it's only tested that the two agree.
- **Answers (2).** Giving or withdrawing an answer changes no other, and an interview shows every answer. A question or an option is only found by its exact id. Only the member can change or discard their answers, and nobody can change an interview's layout.
- **Conflicts (2).** An unapproved interview shows a conflict exactly when nothing fits. Each conflict is made of answers that the member gave, and that don't fit even by themselves.
- **The search (3).** For each vehicle, it starts from every position on the layout's paths that agrees with the answers about that vehicle. It keeps none that goes against an answer. That no path is missing, and that the two vehicles are paired correctly, are only tested.
- **Follow-ups (3).** A follow-up separates two accounts that still fit, which differ in a lane movement, the place along it or the road that the second vehicle came from. There's one exception. When no other question is left, the member is asked about a lane that would be inferred to be the oncoming side, unless they've put that vehicle there themselves. There's no statement while a question is open or nothing fits.
- **The oncoming side (8).** A new statement infers it for a lane only if the member answered "unsure" about that lane, or gave the oncoming side as that vehicle's other lane. What the sketch shows is only tested.
- **Findings (4).** A statement's `lines` cover each of the layout's questions, and nothing else. A line counts as stated exactly when the member said it. An inferred one is true of everything that the search kept, and begins "[Inferred]". It's only tested that a line's words and values say what was found, and that the statement's `text` is made of those lines.
- **Approval (6).** The statement that's put up for approval is the one that the member is shown. It's approved just when the member sends its fingerprint, its answers and reference haven't changed meanwhile, and it isn't a correction with no changes. An approved interview is never changed or removed, and its member and agent are shown the saved statement. It's only tested that a handler is shown it too, and that a different statement has a different fingerprint.
- **Privacy (7).** An interview can be read only by its member, by its agent while they hold that job, and by a handler once it's approved. Anyone else who tries to read, change, discard, correct or query it by its id, or to set its reference, is refused just as if it didn't exist. That trusts the library's sign-in and store, and says nothing of timing. That the lists give nothing away is only tested.
- **Corrections (9).** Only the member of an approved interview can open a correction, which begins as a copy of it. Its lines and diagram are those that its answers would give any interview. A line is among its `changes` just when it differs from the earlier line in being stated, inferred or unknown, or in the value that's stated or inferred. Reading the earlier statement's lines, the order of the changes and the words about them are only tested.
- **An open correction (10).** A handler can't read it, and `superseded_by` only ever names an approved correction of that version. That nothing else gives it away is only tested.
- **Queries (11).** Only a handler adds one, and only on an approved statement. It's never removed or reworded. Only its member closes it, and it never changes after that. Queries are shown only to someone who may read the statement's first version. A handler's words can't enter a statement, since it's drafted from the interview and its reference alone.
- **Who sets a reference (12).** Only the agent who opened the statement's first version can set it, and only while they hold that job. It's removed just when that version is discarded, and shown only to someone who may read that version.
- **Matching a reference (12).** Two match just when they're the same apart from case. That a lookup lists the right statements is only tested.
- **What a reference changes (12).** It changes none of an interview's answers, conflicts or movements, nor its status or next question. It puts one line before a drafted statement's text, and changes nothing else in the statement. That line's words are only tested.

## What's only tested

- **That real collisions fit (3, 4).** src/driving.tests drives two rectangles along smooth paths until they touch, with none of the program's geometry, and 48,000 true accounts have to fit. In a run of 12 million, 12 didn't. Those accounts leave the place out if the junction's edge runs between a vehicle's middle and its dent. With the dent's place put in, about one in 500 doesn't fit. Both kinds are under Limits. The vehicles use every lane, but keep to the road, turn inside the junction and don't skid. Nobody who handles claims has checked it against real cases.
- **Cut corners, late changes of lane and clipped mirrors (13).** On each layout and driving side that can have them, 500 true accounts of each kind have to fit, whichever driver is the member. The first two are driven as above, less a change of lanes that grazes a stopped vehicle with its side. In larger runs, 9 of 100,000 cut corners and 11 of 300,000 changes of lane didn't fit, all of kinds under Limits. Clipped mirrors aren't driven, but drawn from every pair of movements that pass on a narrow road.
- **That no path is missing (3).** Apart from on the roundabout, the paths are compared with every pair of lanes that the roads are wide enough for.
- **That impossible collisions don't fit (2).** This rests on everyday examples. The search errs toward allowing a contact, so a muddled left or right often isn't caught. With only the main answers, a dent on the wrong side conflicted in about 7% of driven collisions.
- **The pairing of the two vehicles (3).** It's compared with a plain search, and with rotated and mirrored junctions.
- **That every answer which fits a follow-up rules out a whole movement or place (3),** until one of each is left, and the order of the questions about the oncoming side that come after that.
- **The rest of rotation (1).** Whole interviews go through the routes at two rotations, on every layout. Their options, conflicts, movements and statements have to match apart from compass points, and their diagrams have to be the same one turned.
- **That a conflict needs each of its answers, and that the other answers fit (2),** on every layout and with follow-ups.
- **The wording (4, 5).** The text is made of the lines, each with the right mark. Each answer's sentence has the key words of its id. Each question says the conventions that bear on it, and each statement those that it needs. Both vehicles get the same words, and swapping their answers swaps the findings. No question, sentence or note has a word from a list of blaming ones. Roads' names and references are the agent's own words, and aren't checked for blame.
- That the drawn vehicles touch at their dents and don't overlap, and that one which keeps to a lane is drawn inside it.
- **The sketch (8).** A vehicle's centre is never on a road that its movement doesn't use. Outside the junction, it's on the oncoming half of its road only if the statement has it using that side or making a U-turn. If the statement leaves a U-turn open, the vehicle's place and heading fit a movement that isn't one. A sketch is withheld only if no position is fair. The positions that are tried are the search's own, half a lane apart and at multiples of 45°.
- That whoever can sign up can be interviewed and given a job.
- That each route calls the proved functions with what it was sent, and accepts a valid request.
- That no list, and no other reply, tells an outsider of an unapproved interview (7), or tells a handler of a correction that's open or was discarded (10).
- That approving a correction closes just the open queries about its changes, and takes the earlier version off the handlers' list (9, 11).
- That all the versions of a statement show the reference that was last set, and that a lookup has just the listed statements with that reference, in order and on every page (12).
- That a statement which an earlier release approved reads the same, with the same fingerprint, to its member and to a handler, and can be queried and corrected (6, 9).
- Requests that overlap, and an approval's survival of crashes and disk faults (2, 6).

## What's checked as it runs

That only the administrator gives out jobs is checked on every change. So is that a version has at most one correction, and a question at most one open query.
