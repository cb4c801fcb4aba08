# Collision Statement Interview

An HTTP service that helps a motorist describe a minor collision. A club's agent chooses a junction layout. The service asks the member where each vehicle came from, what it was doing and where it was touched, keeps the lane movements that fit, and asks whichever further questions separate them, or say where along them the contact was. The member approves a plain statement with diagram coordinates, and a claims handler reads it. NOTES.md has the open questions and the finer rules.

## Running it

    stet build
    ADMIN_NAME=boss ADMIN_PASSWORD='boss password' tmp/main

It listens on `HOST` and `PORT` (127.0.0.1:8080), and keeps its data in `DATA` (data/). Here is a whole interview, in another shell:

```sh
call() { curl -s -X "$2" "127.0.0.1:8080$3" ${1:+-H "Authorization: Bearer $1"} ${4:+--json "$4"}; }
field() { python3 -c 'import json,sys; v=json.load(sys.stdin)
for k in sys.argv[1:]: v=v[k]
print(v)' "$@"; }
enter() { call "" POST "$1" "{\"name\":\"$2\",\"password\":\"$2 password\"}" | field token; }

boss=$(enter /login boss) ann=$(enter /join ann) al=$(enter /join al) hal=$(enter /join hal)
call "$boss" PUT /staff/al '{"job":"agent"}'
call "$boss" PUT /staff/hal '{"job":"handler"}'

id=$(call "$al" POST /interviews '{"member":"ann","layout":"t_junction","drives_on":"left",
  "road_names":{"south":"Mill Lane"}}' | field id)
say() { call "$ann" PUT "/interviews/$id/answers/$1" "{\"value\":\"$2\"}"; }

say member.from west | field next_question text
say member.manoeuvre going_straight | field status
say member.motion forward | field status
say member.touched left | field status
say other.from south | field status
say other.manoeuvre turning_right | field status
say other.motion forward | field status
say other.touched front | field conflicts    # That vehicle came from Ann's right.
say member.touched right | field next_question text
say member.lane own_side | field next_question text
fingerprint=$(say other.lane unsure | field fingerprint)

call "$ann" POST "/interviews/$id/approval" "{\"fingerprint\":\"$fingerprint\"}"
call "$hal" GET "/statements/$id" | field statement text
```

## Routes

| Route | Who | What it does |
|-|-|-|
| `POST /join`, `/login`, `/logout` | anyone | Accounts. The first two take `name` and `password`, and return a bearer `token` |
| `PUT`, `DELETE /staff/:name` | administrator | Gives someone the `job` of `agent` or `handler`, or takes it away |
| `GET /layouts` | signed in | The T-junctions, crossroads and roundabout to choose from |
| `POST /interviews` | agent | Takes `member`, `layout` and `drives_on`. It may have a `rotation` in degrees clockwise, and `road_names` by compass point after that rotation |
| `GET /interviews` | member, agent | Their own, newest first |
| `GET /interviews/:id` | its member or agent | The `answers`, the `movements` that fit, and a `status`: `asking` with a `next_question`, `conflict` with the `conflicts`, or `ready` or `approved` with a `statement` and its `fingerprint` |
| `GET /interviews/:id/questions` | its member or agent | Every question of its layout, with its options |
| `PUT`, `DELETE /interviews/:id/answers/:question` | its member | Gives a `value`, which may be `unsure`, or withdraws it. Replies as `GET /interviews/:id` does |
| `POST /interviews/:id/approval` | its member | Takes the `fingerprint`. Gets 409 `not_ready`, `changed` or `approved` if that statement can't be approved now |
| `DELETE /interviews/:id` | its member, or its agent while it has no answers | Discards one that isn't approved |
| `GET /statements`, `/statements/:id` | handler | Approved statements, latest first |

A list takes `limit`, and `from`, which is the previous page's `next`.

A statement has its `text`, its `lines` (each `stated`, `inferred` or `unknown`) and a `diagram`. Coordinates are centimetres east (`x`) and north (`y`) of the junction's centre, and headings are compass bearings. The diagram has the junction, its roads, and a `sketch` with the point of `contact` and each vehicle's `centre`, `heading`, `outline` and `path`.

## What's proved

- Turning both vehicles by any multiple of 45°, or swapping them, doesn't change whether two dents fit. Two stopped vehicles never fit, and nor do two left sides, or two right sides, of vehicles that point the same way.
- Giving or withdrawing an answer changes no other, and the list of answers for the search leaves none out. No route lets anyone but the member change an interview or discard its answers, or lets anyone change its layout.
- The search finds a conflict exactly when it finds no fit. Each one is made of answers that the member gave, and has no fit by itself.
- A follow-up question has at least two answers that still fit, and there's no statement while such a question is open or nothing fits.
- A finding counts as stated exactly when the member said it. An inferred one is true of everything that the search kept, and its sentence begins "[Inferred]".
- The check on an approval passes only a draft of the interview as it stands, with the fingerprint that was sent. No route changes or removes an approved interview.
- A saved interview is opened only for its member, for its agent while they hold that job, or for a handler once it's approved. That trusts the library's sign-in and store.

## What's only tested

- The search that those proofs rely on. It's compared with a plain search of every pair, with rotated and mirrored junctions, and with everyday collisions. Whether the lane movements cover real driving is a matter of judgement.
- That rotating a junction changes only its roads' names and its coordinates. The search isn't given the rotation at all.
- That every answer in a conflict is needed for it.
- The wording, including that both vehicles get the same words and that none of them blames.
- That the drawn vehicles touch at their dents and don't overlap.
- That the routes pass on these results unchanged, and that the draft which is approved is the one that was shown.
- Requests that overlap, and an approval's survival of crashes and disk faults.

That only the administrator gives out jobs is checked on every change.
