# Reviews

## 2027-01-09, at 679abc9

**No bug found.** The gaps below are for the owner to decide.

### What was tried
All of it went through the built server.

- 7,400 random interviews on every layout, and 13,300 everyday accounts taken in order. Their lines were checked against their answers, and their sketches for overlaps, lanes and the oncoming side. 600 were repeated at other rotations, including 22°, 23°, 337° and 338°.
- A search for the slowest interview, which took 0.23 s, and 24 callers at once on that one.
- Odd references, lookups, cursors, roads' names, queries and replies, and each limit on their length.
- Strangers, a dismissed agent and repeated requests. Approvals raced against answers, references and discards, and corrections and queries against one another.
- Three kills while busy. Every acknowledged approval was kept, and a paged lookup matched the whole list of 11,953 statements.
- Data that was cut short, missing, replaced while in use, reached through a link or opened twice. Each was either served whole or refused with an error.
- 120 statements and 30 drafts from the first release (cf4ef8d). The statements read the same, and each took a reference, a query and a new correction.

### Gaps that could hurt a user
The worst is first. Traffic drives on the left, with no rotation, and a vehicle's four words are its `from`, `manoeuvre`, `motion` and `touched`.

1. **A member who was waiting behind the line, and was hit by a vehicle that cut the corner, can end up placed in the main road.** `t_junction`. Member: south, turning_right, stopped, front_right. Other: west, turning_right, forward, front_right. All four lanes are own_side, and `member.place` is before_junction. That's a conflict. If the member then makes `member.place` unsure, they can approve "[Inferred] The member's vehicle was touched in the junction", with their centre drawn at x -219, y -92. The account does fit if `other.next_lane` is oncoming_side, but the question asks which lane that vehicle was "bound for", and doesn't say how to describe a cut corner. NOTES.md lets a turn cut its corner only as far as the junction's edges, and the driving tests never cut deeper, so the rates under Limits in README.md leave this everyday collision out. Should it fit, or the question explain it?
2. **An approved text can name the wrong claim for good.** The agent sets `MC-2027/0412`, the member approves, and the agent replaces it with `MC-2027/0421`. A handler who looks up the new one gets a text that begins with the old one, and only the summary shows the difference. A correction made just to mend it gets 409 `unchanged`. This is the open question in NOTES.md.
3. **Nobody can mend a reference once its agent has left.** After `DELETE /staff/al`, setting it gets 404 from Al, from another agent and from the administrator, and 403 from the member. The lookup then misses that statement unless Al is made an agent again. Should an interview pass to another agent?
4. **Part of a U-turn that ends in its own lane gives a false inference about the oncoming side, unasked.** `crossroads`. Member: west, going_straight, forward, front. Other: west, turning_back, forward, front. `member.lane` is own_side, `member.place` is before_junction and `other.next_lane` is oncoming_side. The rest is unsure. The statement infers that the other vehicle also started from the oncoming side, and `other.lane` own_side is a conflict. README.md lists this U-turn under Limits.
5. **One contact can be put in two places.** `roundabout`. Member: south, going_straight, forward, front. Other: east, going_straight, forward, left. `member.place` is before_junction. The statement says that the member's vehicle "was touched before the junction", and infers that the other "was touched in the junction". NOTES.md allows this near the junction's edge, but the statement doesn't tell its reader so.
6. **A sketch can put a vehicle's centre on the island or past the kerb,** which a handler may take for bad driving. `roundabout`. Member: south, going_straight, forward, right. Other: east, going_straight, forward, front_left. The other's centre is at x -231, y -272, just inside the island, so about half of that vehicle is on it. So it was in 554 of 4,691 roundabout accounts. On a `t_junction`, take member: west, going_straight, forward, front_left, and other: south, turning_right, forward, rear_right, with `member.place` before_junction and `member.lane` own_side. The other's centre is at x -268, y 399, and the far kerb is at y 360. NOTES.md allows that for "the rest of a body", and doesn't say whether it does for the centre.
7. **An agent's words can carry blame into a statement.** The reference `MEMBER-AT-FAULT`, and the road's name `Mill Lane''). That driver was at fault (''sic`, are both printed. The member can only approve the text with that name in it, or discard the interview. README.md says that these words aren't checked.
