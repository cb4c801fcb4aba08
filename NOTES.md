# Notes

## Open questions about the spec
- **Should a turn toward the kerb sweep across a mouth too?** The ticket's cases all turn across the traffic, but its rule says "a turning vehicle", so one that swings wide on the near side sweeps as well. The cost is that fewer muddled dents are caught between it and a vehicle that's coming out of that road.

## Rules that must always hold
1. Left and right mean the left and right of the vehicle that's named. Turning the junction on the map changes no conclusion.
2. My answers stay as I gave them. If they can't fit together I'm shown which ones, and only I can change them.
3. I'm only asked a follow-up question if it separates lane movements that still fit, or places along one of them where the contact could have been. The one exception is the question that rule 8 calls for. No movement that fits my answers is thrown away.
4. Whatever I didn't say is marked as an inference, and is inferred only if nothing else fits.
5. The statement blames nobody, and describes both vehicles in the same words.
6. Only I can approve my statement. What I approve is what I was shown, and it never changes afterward, even when the service's words or questions do.
7. A claims handler reads nothing until I've approved it, and other members never read any of it.
8. No new statement or sketch puts a vehicle on the oncoming side, unless I said so, or I was asked and nothing else fits.
9. A correction shows every line that differs from what I approved before, and no other. Each version still reads exactly as I approved it.
10. A handler learns nothing of my correction, even that it exists, until I approve it.
11. Only I can close a query, and a handler's words never enter my statement.
12. Only the interview's agent sets its reference.
13. Looking up a reference finds every statement in a handler's list that has it now, and no other.
14. A reference changes no answer, next question or finding.
15. No new sketch puts a vehicle's centre on a road that it didn't use.
16. If I truthfully describe a cut corner, a change of lanes that carries on into the junction, or clipped mirrors, I get no conflict and no false inference. The only exceptions are the rare kinds under Limits in README.md.

## Other rules
- Each vehicle's road, manoeuvre, motion and dent are always asked for, even if they could be inferred, so that they check one another. The follow-up that's asked is the one with the most answers that still fit.
- When no other question is left, a lane question that has no answer is asked if the statement would infer `oncoming_side` for it. The member's vehicle comes first, and `lane` before `next_lane`. It isn't asked if the member has answered `oncoming_side` to that vehicle's other lane question. The answer is like any other: a lane that doesn't fit shows a conflict, and `unsure` leaves the marked inference.
- The member may answer any of the layout's questions at any time. A question offers every answer that the layout allows, including those that would conflict.
- No question is put while answers conflict. Each conflict is a group of answers that can't all be true, and that would fit without any one of them. Changing one may bring another conflict to light.
- A member can't approve answers that don't fit together. They have to change one, or mark it "unsure". A true account that no layout can express, such as a skid or a third vehicle, has to be taken some other way.
- The search doesn't stretch to the three rare kinds of true account under Limits in README.md, since each contact that it allows is one fewer muddled left or right that it can catch.
- There are two vehicles, and each has one dent: a side, an end or a corner.
- Movements against the rules of the road fit too, such as turning from the wrong lane or using the oncoming side. The exception is a roundabout, where traffic keeps to its lane and goes the usual way round. A U-turn may join any two lanes of its road.
- On a wide road, `oncoming_side` means either of the two oncoming lanes, and the diagram shows one that fits.
- A turn may be tight, or cut its corner as far as the junction's edges allow, and may begin anywhere inside the junction.
- At a T-junction or crossroads, a vehicle that turns left or right, from its own side and to its own side, may also sweep across the mouth of the road that it turns into. It can touch a vehicle on that road's other half, up to half a lane from the junction, or one that's just out of it. Its lanes are still its own, and its place may be "in" or "after" the junction.
- "Before", "in" and "after" the junction say where the vehicle was touched, and not where its middle was. Within half a lane of the junction's edge, a contact with a turning vehicle may fit on either side of it, or on just one.
- Speeds aren't asked, so a moving vehicle may catch up with another, or scrape along one.
- On a road with one lane each way, two vehicles that face opposite ways, each on its own side, can touch at the centre line. So can two that are going straight over the junction between such roads. Each dent is then on the side that faces that line, or on one of that side's corners. That holds on a roundabout's roads too, but not on its ring.
- Otherwise, two vehicles that each keep to a different lane don't touch. One that's part of the way through a turn sticks out from its path by half a lane, and its ends sweep sideways, so it can touch a vehicle whose path it never meets.
- A manoeuvre is the vehicle's way through the junction, even if it was touched before or after it. So nothing goes straight on from the side road of a T-junction. A change of lanes counts only if it was under way at the contact, and then the two lanes that are asked for are those of the change. One that had finished is described as having been in its new lane all along.
- A change of lanes may carry on inside the junction, as far as its far side, whichever road the vehicle is bound for. Once the vehicle has begun to turn, any move across lanes is part of that turn until it has left the junction.
- "Reversing" means backing up along the way that the vehicle had come. One that backs out of a side road is described as having driven into it.
- A question says the conventions that bear on it. The two about lanes give the one for changes of lane, and the one about the manoeuvre says that a change counts only while it's under way. Those about the manoeuvre and the roads, including `other_side`, give the one for reversing, and tell a member who didn't see the vehicle drive in to say that they're unsure. The one about the place says to go by the dent, and to say that they're unsure at the very edge of the junction.
- Every statement explains the lanes. It explains reversing if it says or infers that a vehicle was reversing. If any of the layout's roads has a name, it says that names in quotes are the agent's words.
- The lane `own_side` exists only on a road with one lane each way. In a layout with both kinds of road, that answer also says which kind the vehicle was on.
- Roads meet at right angles. Each is named by the nearest of eight compass points.
- A road's name has 1 to 80 characters, on one line and with no double quotes of any script. Apostrophes and single quotes are allowed.
- The diagram is schematic, with lanes of 3.6 m and vehicles of 4.4 m by 1.8 m. Its sketch is one position that fits. A vehicle has a `path` only if a single movement fits it.
- The sketch never guesses a movement that uses the oncoming side. If one of the vehicles must have been there, and the answers don't say which, `sketch` is null. A vehicle that isn't in the middle of a turn or a change of lanes is drawn inside its lane.
- Unless the statement says or infers that a vehicle used the oncoming side, its centre is never drawn outside the junction on the oncoming half of the road that it came from or was bound for, or on that road's centre line or that half's end. A U-turn may be on either half of its road, but a vehicle that's changing lanes before or after one keeps to the half for the way that it's going. The rest of a body can still cross a line, a kerb or the island.
- A sweep is drawn only if no other position can be.
- The sketch never assumes a U-turn that the statement leaves open, whether on a road or inside the junction.
- A vehicle's centre is never drawn on a road that it neither came from nor was bound for, even if it used the oncoming side. A road runs from the junction's edge, and from kerb to kerb, and a point on one of those lines is on it.
- If the statement leaves a vehicle's roads open, those rules go by the movement that's drawn.
- If every position that fits would break those rules, `sketch` is null. Whenever it's null, the statement says why.
- Anyone may sign up as a member. A person has at most one job, and the administrator has none unless they're given one.
- The agent picks the member by their account's name alone.
- The agent can't answer for the member, even on the phone, so "stated" in a statement always means that the member said it.
- Any claims handler reads any approved statement.
- An approved statement can't be withdrawn or erased, and so an account can't be deleted either.
- A correction is a new interview with the same member, agent, junction and roads' names, and a copy of the answers. It's answered, approved or discarded like any other. Only the latest approved version can be corrected, by one correction at a time. A wrong layout needs a new interview from an agent.
- A line has changed if its basis differs, or if it's stated or inferred with another value. New wording is no change, and nor are other possible values for a line that stays unknown. A correction with no changes can't be approved.
- A correction's text ends with the date (UTC) on which the version that it corrects was approved, and each change's earlier and new sentence. The earlier one is quoted as it was approved, even if today's rules wouldn't infer it.
- Approving a correction supersedes the version that it corrects. Handlers' lists have only the latest approved version, and the earlier ones are still read by id.
- Any handler may query a line of the latest approved version, unless that question has an open query. All the versions share their queries, and so does an open correction.
- A query closes when the member replies, which lets handlers read the reply, or approves a correction that changes its line. It never reopens. The agent reads queries and replies, but can't reply or correct.
- A query or a reply has 1 to 500 characters, isn't blank, and has none of Unicode's line breaks. Neither changes an answer, a next question, a status, a statement or a fingerprint.
- A claim's reference has 1 to 30 ASCII letters, digits, `-` or `/`, and is kept as it was typed. Two statements may have the same one.
- All the versions of a statement share one reference, and so does an open correction. The agent may set or replace it through any of them at any time, while they're still an agent, but can't clear it. It's discarded only with the first version.
- Until it's approved, a statement that has a reference begins with the line "Claim reference, as recorded by the club's agent: MC-2027/0421.", and the rest follows on the next line. A new reference therefore changes the fingerprint, and the member has to read the statement again before approving it.
- An approved text keeps the reference that the member was shown, or none. One that's set later is only in the summary and the lookup.
- The reference's line isn't one of the statement's `lines`, so it can't be queried and is never a change. A new reference alone isn't enough for a correction to be approved.
- A lookup matches the whole of the current reference, ignoring case, whatever an approved text begins with. An empty one gets 400, like any other value that can't be a reference.
