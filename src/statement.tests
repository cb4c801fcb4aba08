import random
import ./compass { Direction }
import ./junction { Junction, Layout }
import ./driving { driven_collision }
import ./examples {
  account, answers_of, any_junction, blames, crossroads, fact, finished, lane_convention, pick,
  random_collision, reversing_convention, swapped, with_gaps, with_names_swapped,
}

fn draft_of(site: Site, answers: Answers) -> Statement? {
  draft(site, answers, fit.fit(site.junction, answers.facts()))
}

test "a statement, word for word" {
  site = Site { junction: Junction { layout: :t_junction, drives_on: :left } }
  given = account(:member, :west, :going_straight, :right) + [
    fact(:member, :lane, :lane(:own_side)),
    fact(:other, :from, :road(:south)),
    fact(:other, :manoeuvre, :manoeuvre(:turning_right)),
    fact(:other, :touched, :zone(:front)),
  ]

  drafted = draft_of(site, finished(site.junction, given)) else panic("no statement")
  expect drafted.text == """
    The club's agent recorded the place as a T-junction with one lane each way, where traffic drives on the left.
    This is the member's account of movements and contact. It makes no finding about responsibility.
    Left and right are as seen from the driving seat of the vehicle that's named.
    A sentence marked [Inferred] wasn't said by the member. It's the only possibility that fits their answers, among the lane movements of this layout.
    A finished change of lanes counts as having been in the new lane all along, so a vehicle that was already out overtaking counts as having started from the oncoming side. If a change was under way, even after a turn, the two lanes are those of that change.

    The member's vehicle came from the road to the west.
    The member's vehicle was going straight on.
    At the moment of contact, the member's vehicle was moving forward.
    The member's vehicle was touched on its right side.
    [Inferred] Seen from the member's vehicle as it neared the junction, the other vehicle came from the road on the right.
    [Inferred] The member's vehicle was bound for the road to the east.
    The member's vehicle started from the single lane on its own side of the road.
    [Inferred] The member's vehicle was bound for the single lane on its own side of the road.
    [Inferred] The member's vehicle was touched in the junction.

    The other vehicle came from the road to the south.
    The other vehicle was making a turn to its right.
    It isn't known how the other vehicle was moving at the moment of contact.
    The other vehicle was touched on its front.
    [Inferred] Seen from the other vehicle as it neared the junction, the member's vehicle came from the road on the left.
    [Inferred] The other vehicle was bound for the road to the east.
    It isn't known which lane the other vehicle started from.
    [Inferred] The other vehicle was bound for the single lane on its own side of the road.
    [Inferred] The other vehicle was touched in the junction.

    The diagram is inferred too. It shows one position that fits the answers, isn't measured, and settles nothing that isn't known above.
    """
}

test "there's no statement while a question is open, or while answers conflict" {
  site = Site { junction: crossroads }
  other = account(:other, :east, :going_straight, :front)
  expect draft_of(site, answers_of(account(:member, :south, :going_straight, :right) + other))
    is none
  expect draft_of(
    site,
    finished(site.junction, account(:member, :south, :going_straight, :left) + other),
  ) is none
}

test "a member who is unsure of everything has nothing inferred" {
  site = Site { junction: crossroads }
  drafted = draft_of(site, finished(site.junction, [])) else panic("no statement")
  expect drafted.lines.all(it => it.basis is :unknown)
}

test "rotating the junction changes only the names of its roads" {
  set_time_limit(120s)
  junction = any_junction()
  var rng = random.new(8)
  site = Site { junction }
  answers = finished(
    site.junction,
    random_collision(junction, edit rng).filter(it => it.question.topic.is_main),
  )
  upright = draft_of(site, answers) else panic("no statement")
  for (rotation, eighths) in [(20, 0), (90, 2), (140, 3), (340, 0)] {
    turned = draft_of(Site { junction, rotation }, answers) else panic("no statement")
    expect turned.lines.size == upright.lines.size
    for at, before in upright.lines {
      after = turned.lines[at]
      expect after.basis == before.basis
      if before.question.ends_with(".from") or before.question.ends_with(".to") {
        expect after.values == before.values.filter_map(
          id => Direction.from_name(id).map(it => Text(it.turned(eighths).name))
        )
      } else {
        expect after == before
      }
    }
  }
}

// What a driver tells of a collision, if they're unsure of some of it.
fn partial_account(junction: Junction, edit rng: random.Rng) -> List<Fact> {
  truth = driven_collision(junction, edit rng)
  with_gaps(truth, edit rng, main: 0.85, follow_up: 0.3)
}

fn statement_of(site: Site, given: [Fact]) -> Statement {
  draft_of(site, finished(site.junction, given)) else panic("no statement")
}

// The statement's last line, which is about its diagram.
fn note_of(told: Statement) -> Text { Text(told.text.cut_last('\n').1 else "") }

test "swapping the two vehicles' answers swaps the statement's findings" {
  set_time_limit(120s)
  site = Site { junction: any_junction() }
  var rng = random.new(12)
  for _ in 0..20 {
    given = partial_account(site.junction, edit rng)
    (told, retold) = (statement_of(site, given), statement_of(site, swapped(given)))
    expect told.lines.size == retold.lines.size
    for at, before in told.lines {
      after = retold.lines[(at + told.lines.size / 2) % told.lines.size]
      expect after.basis == before.basis and after.values == before.values
      expect after.text.lower_ascii() == with_names_swapped(before.text)
    }

    // Nor does the diagram settle more about one vehicle than it would about the other.
    expect note_of(told) == note_of(retold)
    expect told.diagram.sketch.map(it => (it.member.path is none, it.other.path is none))
      == retold.diagram.sketch.map(it => (it.other.path is none, it.member.path is none))
  }
}

test "the text marks just what the member didn't say, and blames nobody" {
  set_time_limit(120s)
  site = Site { junction: any_junction() }
  var rng = random.new(13)
  for _ in 0..20 {
    given = partial_account(site.junction, edit rng)
    told = statement_of(site, given)
    [_, member, other, _] = told.text.split_text("\n\n").list() else panic("it has four paragraphs")
    expect member.lines() + other.lines() == told.lines.map(it => it.text[..])

    said = given.map(it => wording.sentence(site, :statement, it))
    for Line { basis, text, .. } in told.lines {
      expect (basis is :stated) == said.has(text)
      expect (basis is :inferred) == text.starts_with("[Inferred] ")
      expect (basis is :unknown) == text.starts_with("It isn't known ")
    }

    expect not blames(told.text.replace("It makes no finding about responsibility.", ""))
  }
}

test "each note about the diagram gives the true reason, and none blames or names a vehicle" {
  site = Site { junction: crossroads }
  head_on = account(:member, :south, :going_straight, :front)
    + account(:other, :north, :going_straight, :front)

  // On a roundabout, it's known which side of the road each vehicle was on.
  roundabout = Site { junction: Junction { layout: :roundabout, drives_on: :right } }
  backing = account(:member, :south, :going_straight, :front, :reversing)
    + account(:other, :north, :turning_right, :front_left)

  // The other vehicle either made a U-turn or was on the oncoming side.
  caught_up = account(:member, :east, :going_straight, :front) + [
    fact(:member, :lane, :lane(:own_side)),
    fact(:member, :place, :place(:after_junction)),
    fact(:other, :from, :road(:west)),
  ]

  // The other vehicle was bound for the south, but its dent would put it on the road to the east.
  t_junction = Site { junction: Junction { layout: :t_junction, drives_on: :left } }
  overshot = account(:member, :east, :going_straight, :left)
    + account(:other, :west, :turning_right, :rear_left)

  notes = [
    statement_of(site, head_on + [fact(:member, :lane, :lane(:own_side))]),
    statement_of(site, head_on),
    statement_of(roundabout, backing),
    statement_of(site, caught_up),
    statement_of(t_junction, overshot),
  ].map(note_of)

  expect notes[0].contains("is inferred too")
  expect notes[1].contains("only the roads, since the answers don't settle which side")
  expect notes[2].contains("only the roads, since each position that it could draw")
  expect notes[3].contains(
    "only the roads, since it could place the vehicles only by assuming a U-turn"
  )
  expect notes[4].contains(
    "only by putting one on a road that it neither came from nor was bound for"
  )
  for note in notes {
    expect not blames(note) and not note.contains("member") and not note.contains("other")
  }
}

test "whatever the member muddles, no sentence puts a vehicle on the oncoming side unasked" {
  set_time_limit(120s)
  layout = each(Layout.all.filter(it => it is not :roundabout))
  site = Site { junction: Junction { layout, drives_on: each(:left, :right) } }
  var rng = random.new(15), inferences = 0
  for _ in 0..40 {
    var given = driven_collision(site.junction, edit rng)
      .filter(it => it.question.topic.is_main or rng.chance(0.4))
    edit muddled = given[rng.below(given.size)]
    muddled.value = pick(edit rng, fit.options(site.junction, muddled.question))

    answers = finished(site.junction, given)
    told = draft_of(site, answers) else continue
    for shown in told.lines.filter(it => it.text.contains("oncoming") and it.basis is :inferred) {
      question = wording.question_with_id(shown.question) else panic("no such question")
      expect answers.get(question) is some(:unsure)
        or given.any(
          it => it.question.vehicle == question.vehicle and it.value == :lane(:oncoming_side)
        )
      inferences += 1
    }
  }

  expect inferences > 0
}

fn expect_explained(site: Site, told: Statement) {
  is_reversing = told.lines.any(it => it.text.contains("was reversing"))
  for phrase in lane_convention { expect told.text.contains(phrase) }
  for phrase in reversing_convention { expect told.text.contains(phrase) == is_reversing }
  expect told.text.contains("in quotes are the agent's words")
    == told.diagram.roads.any(road => road.name is not none)
  expect not blames(told.text.replace("It makes no finding about responsibility.", ""))
}

test "a statement explains the lanes, and reversing and roads' names just when it has them" {
  set_time_limit(120s)
  junction = any_junction()
  var rng = random.new(16)
  for _ in 0..20 {
    var site = Site { junction }
    if rng.chance(0.5) {
      site.road_names[pick(edit rng, junction.layout.roads())] = "Mill Lane"
    }

    expect_explained(site, statement_of(site, partial_account(junction, edit rng)))
  }
}

test "reversing is explained when it's only inferred, of either vehicle" {
  site = Site { junction: crossroads }
  (waiting, ahead) = each((Vehicle.member, Vehicle.other), (Vehicle.other, Vehicle.member))
  given = account(waiting, :west, :going_straight, :front, :stopped)
    + account(ahead, :west, :going_straight, :rear).filter(it => it.question.topic is not :motion)
  told = statement_of(site, given)
  expect told.lines.any(it => it.basis is :inferred and it.values == ["reversing"])
  expect_explained(site, told)
}
