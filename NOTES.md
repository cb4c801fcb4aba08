# Notes

## Rules that must always hold
1. Left and right mean the left and right of the vehicle that's named. Turning the junction on the map changes no conclusion.
2. My answers stay as I gave them. If they can't fit together I'm shown which ones, and only I can change them.
3. I'm only asked a follow-up question if it separates lane movements that still fit, or places along one of them where the contact could have been. The one exception is the question that rule 8 calls for. No movement that fits my answers is thrown away.
4. Whatever I didn't say is marked as an inference, and is inferred only if nothing else fits.
5. The statement blames nobody, and describes both vehicles in the same words.
6. Only I can approve my statement. What I approve is what I was shown, and it never changes afterward, even when the service's words or questions do.
7. A claims handler reads nothing until I've approved it, and other members never read any of it.
8. No new statement or sketch puts a vehicle on the oncoming side, unless I said so, or I was asked and nothing else fits. Nor does a new sketch put a vehicle's centre on a road that it didn't use.
9. A correction shows every line that differs from what I approved before, and no other. Each version still reads exactly as I approved it.
10. A handler learns nothing of my correction, even that it exists, until I approve it.
11. Only I can close a query, and a handler's words never enter my statement.
12. Only the interview's agent sets its reference, and it changes no answer, next question or finding. Looking one up finds every statement in a handler's list that has it now, and no other.
13. If I truthfully describe a cut corner, a change of lanes that carries on into the junction, or clipped mirrors, I get no conflict and no false inference. The only exceptions are the rare kinds under Limits in README.md.

## Other rules

### The interview
- **Order.** Each vehicle's road, manoeuvre, motion and dent are always asked for, even if they could be inferred, so that they check one another. Each follow-up is then the one with the most answers that still fit. Last comes any unanswered lane question for which the statement would infer `oncoming_side`, unless the member gave that answer for the same vehicle's other lane. Among those, the member's vehicle comes first, and `lane` before `next_lane`, and `unsure` leaves the marked inference.
- **Answers.** The member may answer any of the layout's questions at any time. A question offers every answer that the layout allows, including those that would conflict.
- **Conflicts.** Each is a group of answers that can't all be true, and that would fit without any one of them. Nothing is asked or approved until the member changes one or marks it `unsure`, which may bring another conflict to light. A true account that no layout can express, such as a skid or a third vehicle, has to be taken some other way.
- **Conventions.** A question says those that bear on it: the ones below for changes of lane, for reversing and for places. The questions about the manoeuvre and the roads, including `other_side`, also tell a member who didn't see the vehicle drive in to say that they're unsure. Every statement explains the lanes. It explains reversing if it says or infers that a vehicle was reversing, and if any road has a name, it says that names in quotes are the agent's words.

### Roads and movements
- **Roads** meet at right angles, and each is named by the nearest of eight compass points. A name that the agent gives one has 1 to 80 characters, on one line and with no double quotes of any script. Apostrophes and single quotes are allowed.
- **Lanes.** `own_side` exists only on a road with one lane each way, so in a layout with both kinds of road, it also says which kind the vehicle was on. On a wide road, `oncoming_side` means either oncoming lane, and the diagram shows one that fits.
- **A manoeuvre** is the vehicle's way through the junction, even if it was touched before or after it. So nothing goes straight on from the side road of a T-junction.
- **Movements against the rules of the road** fit too, such as turning from the wrong lane or using the oncoming side, and a U-turn may join any two lanes of its road. But on a roundabout, traffic keeps to its lane and goes the usual way round.
- **A turn** may begin anywhere inside the junction, and may be tight or cut its corner as far as the junction's edges allow. At a T-junction or crossroads, a left or right turn between own sides may also sweep across the mouth of the road that it turns into. That includes a turn toward the kerb, since long vehicles swing wide. A sweeping vehicle's lanes are still its own, and its place may be "in" or "after" the junction.
- **A change of lanes** counts only if it was under way at the contact, and then the two lanes that are asked for are those of the change. One that had finished is described as having been in its new lane all along. It may carry on inside the junction, as far as its far side, whichever road the vehicle is bound for. Once the vehicle has begun to turn, any move across lanes is part of that turn until it has left the junction.
- **Reversing** means backing up along the way that the vehicle had come. One that backs out of a side road is described as having driven into it.

### Contact
- **Dents.** There are two vehicles, and each has one dent: a side, an end or a corner. Speeds aren't asked, so a moving vehicle may catch up with another, or scrape along one.
- **Places.** "Before", "in" and "after" the junction say where the vehicle was touched, and not where its middle was. Within half a lane of the junction's edge, a contact with a turning vehicle may fit on either side of it, or on just one.
- **Vehicles that keep to different lanes** touch only at the centre line of a road with one lane each way, when they face opposite ways and each is on its own side. So can two that are going straight over the junction between such roads. Each dent is then on the side that faces that line, or on one of that side's corners. That holds on a roundabout's roads too, but not on its ring.
- **A vehicle that's part of the way through a turn** sticks out from its path by half a lane, and its ends move sideways, so it can touch one whose path it never meets. One that sweeps across a mouth can touch a vehicle on that half of the road, up to half a lane from the junction, or one that's just out of it.

### The diagram
- **Scale.** It's schematic, with lanes of 3.6 m and vehicles of 4.4 m by 1.8 m. A vehicle has a `path` only if a single movement fits it.
- **The sketch** is one position that fits and that keeps the four rules below. If there's none, `sketch` is null and the statement says why. A sweep is drawn only if no other position can be, and a vehicle that isn't in the middle of a turn or a change of lanes is drawn inside its lane. If the statement leaves a vehicle's roads open, the rules go by the movement that's drawn.
  - It never guesses a movement that uses the oncoming side, even if one of the two vehicles must have been there.
  - Unless the statement says or infers that a vehicle used the oncoming side, its centre is never outside the junction on the oncoming half of the road that it came from or was bound for, or on that road's centre line or that half's end. A U-turn may be on either half of its road, but a vehicle that's changing lanes before or after one keeps to the half for the way that it's going. The rest of a body can still cross a line, a kerb or the island.
  - A centre is never on a road that its vehicle neither came from nor was bound for, even if it used the oncoming side. A road runs from the junction's edge, and from kerb to kerb, and a point on one of those lines is on it.
  - It never assumes a U-turn that the statement leaves open, whether on a road or inside the junction.

### People and their statements
- **Jobs.** A person has at most one, and the administrator has none unless they're given one. Any claims handler reads any approved statement.
- **An approved statement** can't be withdrawn or erased, and so an account can't be deleted either.
- **A correction** keeps the member, agent, junction and roads' names, so a wrong layout needs a new interview from an agent. It's answered, approved or discarded like any other interview. Only the latest approved version can be corrected, by one correction at a time.
- **A correction's changes.** A line has changed if its basis differs, or if it's stated or inferred with another value. New wording is no change, and nor are other possible values for a line that stays unknown. The text ends with the date (UTC) on which the earlier version was approved, and each change's earlier and new sentence. The earlier one is quoted as it was approved, even if today's rules wouldn't infer it.
- **Queries.** Any handler may query a line of the latest approved version, unless that question has an open query. All the versions share their queries, and so does an open correction. A query closes when the member replies, or approves a correction that changes its line, and it never reopens. A query or a reply has 1 to 500 characters, isn't blank, and has none of Unicode's line breaks. Neither changes an answer, a next question, a status, a statement or a fingerprint.
- **A claim's reference** has 1 to 30 ASCII letters, digits, `-` or `/`, and is kept as it was typed. A lookup of anything else, even an empty one, gets 400. Two statements may have the same one. All the versions of a statement share it, and so does an open correction. The agent may set it through any of them, but can't clear it, and it's discarded only with the first version.
- **A reference's line** in a draft reads "Claim reference, as recorded by the club's agent: MC-2027/0421.", and the rest follows on the next line. A new reference therefore changes the fingerprint, and the member has to read the statement again before approving it. That line isn't one of the statement's `lines`, so it can't be queried, and isn't a change for which a correction can be approved.
