import json
import random
import ./drafting
import ./driving { driven_collision }
import ./examples { account, any_junction, blames, crossroads, fact, finished }
import ./facts { Fact }
import ./fit
import ./site { Site }
import ./state { Earlier, Interview, Opening }
import ./statement { Basis, Statement }

fn line(basis: Basis, values: List<Text>, text: Str = "Words.") -> Line {
  Line { question: "other.to", basis, values, text }
}

test "a line changes with its basis, or with a value that's stated or inferred" {
  (was, now) = (each(Basis.all), each(Basis.all))
  expect changes([line(was, ["east"])], [line(now, ["east"], "New words.")]).is_empty()
    == (was == now)
  expect changes([line(was, ["east"])], [line(now, ["west"])]).is_empty()
    == (was is :unknown and now is :unknown)
}

// The member is unsure of whatever else they're asked. `earlier` is the JSON that it corrects.
fn told(site: Site, given: [Fact], earlier: Text? = none) -> Statement {
  at = time.parse("2026-12-31T23:59:59Z") else panic("that's a time")
  corrects = earlier.map(it => Earlier {
    id: "1",
    first_id: "1",
    approval: Approval { statement_json: it, at },
  })

  opening = Opening { member_name: "ann", agent: "al", site, at: at + 48h, corrects }
  interview = Interview { opening, answers: finished(site.junction, given) }
  drafting.draft(interview, fit.fit(site.junction, given), none) else panic("no statement")
}

test "a correction's words, with the earlier sentences as they were approved" {
  site = Site { junction: crossroads }
  member = account(:member, :south, :going_straight, :right)
  given = member + account(:other, :east, :going_straight, :front)
  earlier = json.encode(told(site, given)).replace("was touched on", "had a dent on")
  expect not earlier.contains("changes") and not earlier.contains("corrects")

  same = told(site, given, earlier)
  expect json.encode(same).contains(`"changes":[]`)
  expect same.text
    == told(site, given).text
      + "\n\nThis corrects the statement that the member approved on 2026-12-31 (UTC). No line has changed."

  second_thoughts = member
    + account(:other, :east, :going_straight, :front_left)
    + [fact(:other, :to, :road(:west))]
  expect told(site, second_thoughts, earlier).text.split_text("\n\n").last() == """
    This corrects the statement that the member approved on 2026-12-31 (UTC). These lines have changed.
    Earlier: The other vehicle had a dent on its front.
    Now: The other vehicle was touched on its front left corner.
    Earlier: [Inferred] The other vehicle was bound for the road to the west.
    Now: The other vehicle was bound for the road to the west.
    """
}

// Within one release, two lines say the same just when their sentences are the same.
test "a correction shows each sentence that differs, in order, and no other" {
  set_time_limit(120s)
  site = Site { junction: any_junction(), rotation: 23 }
  var rng = random.new(19)
  for _ in 0..10 {
    truth = driven_collision(site.junction, edit rng)
    second_thoughts = if rng.chance(0.5) {
      truth
    } else {
      driven_collision(site.junction, edit rng)
    }

    before = told(site, truth.filter(_ => rng.chance(0.7)))
    after = told(site, second_thoughts.filter(_ => rng.chance(0.7)), json.encode(before))

    var expected = List<Change>(), sentences = ""
    for at, now in after.lines {
      was = before.lines[at]
      if was.text == now.text { continue }
      expected.push(Change { question: now.question, before: was, after: now })
      sentences.add("\nEarlier: {was.text}\nNow: {now.text}")
    }

    expect after.changes == expected and after.text.ends_with("changed.{sentences}")
    expect not blames(after.text.replace("It makes no finding about responsibility.", ""))
  }
}
