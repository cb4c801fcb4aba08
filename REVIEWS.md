# Reviews

## 2027-01-09, at 679abc9

**No bug found.** The gaps below are for the owner to decide.

### What was tried
All of it went through the built server.

- 7,400 random interviews on every layout, and 13,300 everyday accounts taken in order. Their lines were checked against their answers, and their sketches for overlaps, lanes and the oncoming side. 600 were repeated at other rotations, including 22°, 23°, 337° and 338°.
- A search for the slowest interview, which took 0.23 s, and 24 callers at once on that one.
- Odd references, lookups, cursors, roads' names, queries and replies, and each limit on their length.
- Strangers, a dismissed agent and repeated requests. Approvals raced against answers, references and discards, and corrections and queries against one another.
- Three kills while busy. Every acknowledged approval was kept, and a paged lookup matched the whole list of 11,953 statements.
- Data that was cut short, missing, replaced while in use, reached through a link or opened twice. Each was either served whole or refused with an error.
- 120 statements and 30 drafts from the first release (cf4ef8d). The statements read the same, and each took a reference, a query and a new correction.

### Gaps that could hurt a user
The worst is first. Traffic drives on the left, with no rotation, and a vehicle's four words are its `from`, `manoeuvre`, `motion` and `touched`.

1. **A member who was waiting behind the line, and was hit by a vehicle that cut the corner, can end up placed in the main road.** `t_junction`. Member: south, turning_right, stopped, front_right. Other: west, turning_right, forward, front_right. All four lanes are own_side, and `member.place` is before_junction. That's a conflict. If the member then makes `member.place` unsure, they can approve "[Inferred] The member's vehicle was touched in the junction", with their centre drawn at x -219, y -92. The account does fit if `other.next_lane` is oncoming_side, but the question asks which lane that vehicle was "bound for", and doesn't say how to describe a cut corner. NOTES.md lets a turn cut its corner only as far as the junction's edges, and the driving tests never cut deeper, so the rates under Limits in README.md leave this everyday collision out. Should it fit, or the question explain it?
2. **An approved text can name the wrong claim for good.** The agent sets `MC-2027/0412`, the member approves, and the agent replaces it with `MC-2027/0421`. A handler who looks up the new one gets a text that begins with the old one, and only the summary shows the difference. A correction made just to mend it gets 409 `unchanged`. This is the open question in NOTES.md.
3. **Nobody can mend a reference once its agent has left.** After `DELETE /staff/al`, setting it gets 404 from Al, from another agent and from the administrator, and 403 from the member. The lookup then misses that statement unless Al is made an agent again. Should an interview pass to another agent?
4. **Part of a U-turn that ends in its own lane gives a false inference about the oncoming side, unasked.** `crossroads`. Member: west, going_straight, forward, front. Other: west, turning_back, forward, front. `member.lane` is own_side, `member.place` is before_junction and `other.next_lane` is oncoming_side. The rest is unsure. The statement infers that the other vehicle also started from the oncoming side, and `other.lane` own_side is a conflict. README.md lists this U-turn under Limits.
5. **One contact can be put in two places.** `roundabout`. Member: south, going_straight, forward, front. Other: east, going_straight, forward, left. `member.place` is before_junction. The statement says that the member's vehicle "was touched before the junction", and infers that the other "was touched in the junction". NOTES.md allows this near the junction's edge, but the statement doesn't tell its reader so.
6. **A sketch can put a vehicle's centre on the island or past the kerb,** which a handler may take for bad driving. `roundabout`. Member: south, going_straight, forward, right. Other: east, going_straight, forward, front_left. The other's centre is at x -231, y -272, just inside the island, so about half of that vehicle is on it. So it was in 554 of 4,691 roundabout accounts. On a `t_junction`, take member: west, going_straight, forward, front_left, and other: south, turning_right, forward, rear_right, with `member.place` before_junction and `member.lane` own_side. The other's centre is at x -268, y 399, and the far kerb is at y 360. NOTES.md allows that for "the rest of a body", and doesn't say whether it does for the centre.
7. **An agent's words can carry blame into a statement.** The reference `MEMBER-AT-FAULT`, and the road's name `Mill Lane''). That driver was at fault (''sic`, are both printed. The member can only approve the text with that name in it, or discard the interview. README.md says that these words aren't checked.

## 2027-01-09, second review, at da0dcef

**Three bugs found.** Traffic drives on the left, with no rotation, and a vehicle's four words are its `from`, `manoeuvre`, `motion` and `touched`.

### Bugs
The worst is first.

1. **A true account of changing lanes in order to turn gets a false inference, and then a conflict.** A member moves into the right lane to turn right, and touches a vehicle there about 2 m inside the junction. They still have over 10 m to go to the left lane of the south road.
   - *Input.* `wide_crossroads`. Member: west, moving_right, forward, front_right. Other: west, going_straight, forward, left. The questions that follow get `member.to` south, `member.lane` left_lane and `other.lane` right_lane. Then `member.place` is in_junction.
   - *Right answer.* The place isn't inferred, and in_junction fits (rules 3 and 4). The account follows the questions' convention for a change of lanes that's under way. NOTES.md doesn't limit such a change to vehicles that go straight over, and it's none of the three kinds under Limits in README.md.
   - *What it did.* It never asks about the place, and is `ready` with "[Inferred] The member's vehicle was touched before the junction", and the same for the other vehicle. `wide_t_junction` and `main_road_crossroads` do that too. The true place then gives a conflict of `member.from`, `member.manoeuvre`, `member.to` and `member.place`. If the member makes `member.to` unsure, they can approve "[Inferred] The member's vehicle was bound for the road to the east". So however they answer, a statement of this lane change has a false line, or leaves out both the road and the place.
2. **Someone who signs up with an email address can never be interviewed, or given a job.**
   - *Input.* `POST /join` with the name `ann.smith@example.com`. An agent then opens an interview with that `member`, and the administrator sends `PUT /staff/ann.smith@example.com`.
   - *Right answer.* 201 and 204, since NOTES.md says that anyone may sign up, and that the agent picks the member by their account's name alone. Or else the sign-up is refused.
   - *What it did.* The sign-up gets 200, logging in works, and a second sign-up gets 409 `taken`. But the agent gets 400 "member: isn't anyone's name", even after a restart, and the administrator gets 404. The sign-up's reply has `"unconfirmed": true`, which nothing explains and no route changes. `ann@home` does the same.
3. **The sketch draws a turning vehicle facing the oncoming traffic, in a road that it never used.**
   - *Input.* `t_junction`. Member: east, going_straight, forward, front_right. Other: west, turning_right, forward, rear_right. All four lanes are own_side.
   - *Right answer.* Another position, or no sketch. Rule 8 says that no sketch puts a vehicle on the oncoming side unless the member said so or nothing else fits, and no line of this statement has that side. The finer rule in NOTES.md names only the roads that a vehicle came from or was bound for, but that doesn't lift rule 8 for a third road.
   - *What it did.* The member approves, and the handler gets the other vehicle with heading 90 and its centre at x 400, y -90. That's past the junction, which ends at x 360. It hasn't turned at all, and its whole body is in the westbound lane, pointing east. A centre was drawn like that, on either main road, in 31 of the 1,352 sketches on this layout in which both vehicles go forward, straight on or turning, on their own side. In some it's the member's.

### Gaps that could hurt a user
These are for the owner to decide.

1. **Two oncoming vehicles that clip each other, each on its own side, don't fit.** `t_junction`. Member: west, going_straight, forward, right. Other: east, going_straight, forward, right. With all four lanes own_side, it's a conflict. If the member makes the other's lanes unsure, the statement infers that it was on the oncoming side. NOTES.md says that such vehicles don't touch, but clipped mirrors on a narrow road are common, and Limits leaves them out.
2. **A U-turn made short of the junction is moved into it.** `t_junction`. Member: west, going_straight, forward, front. Other: west, turning_back, forward, right. `member.lane` is own_side and `member.place` is before_junction. The statement infers that the other "was touched in the junction", and before_junction for it is a conflict. README.md says that the driving tests turn only inside the junction, but no question tells the member.
3. **A lookup with a misspelt parameter lists every statement.** `GET /statements?Reference=MC-1` and `?ref=MC-1` get 200 and the whole list, which a handler could take for matches.
4. **No route changes or resets a password.** A member who loses theirs can never reply to a query or correct their statement.
5. **Staff can act on their own collision.** An agent can open an interview for themselves and set its reference, and a handler can query their own statement.

### What else was tried
All of it went through the built server, and found nothing more.

- 9,451 random interviews on every layout and both driving sides, with each sketch compared with the stated places, roads and paths. 2,332 were also mirrored, and had their vehicles swapped, and their lines matched.
- About 30 everyday collisions, written by hand.
- One data folder taken through four earlier releases (751731f, cb2a9a7, 1fd0c89 and d841d5d) to this one, with 480 statements and 120 drafts. The statements and the drafts' answers read the same. Going back a release was refused, and lost nothing.
- 1,404 corrections of those statements, up to three deep. Their changes and queries matched a separate model, and a handler's view didn't change while one was open.
- Repeats under an `Idempotency-Key`, including after a restart, a dismissal or a change of job. Odd account names, malformed bodies, roads' names in other scripts, and logging out.
- Running out of memory and of disk. Writes got 507, and every acknowledged approval was there after a restart.
- The widest interview with every answer unsure. 64 callers at once were all served. With 300, a fifth of the requests got 503 or 504.
