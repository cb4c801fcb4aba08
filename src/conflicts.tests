import random
import ./driving { driven_collision }
import ./examples { account, any_junction, crossroads, fact, pick }

test "answers that fit have no conflict" {
  given = account(:member, :south, :going_straight, :right)
    + account(:other, :east, :going_straight, :front)
  expect conflicts(crossroads, given).is_empty()
}

test "a conflict has only the answers that it needs" {
  given = account(:member, :south, :going_straight, :right, :stopped)
    + account(:other, :east, :going_straight, :front, :stopped)
  expect conflicts(crossroads, given)
    == [[fact(:member, :motion, :motion(:stopped)), fact(:other, :motion, :motion(:stopped))]]
}

test "separate conflicts are each shown" {
  left_is_not_east: List<Fact> = [
    fact(:member, :from, :road(:south)),
    fact(:member, :manoeuvre, :manoeuvre(:turning_left)),
    fact(:member, :to, :road(:east)),
  ]

  both_stopped: List<Fact> = [
    fact(:member, :motion, :motion(:stopped)),
    fact(:other, :motion, :motion(:stopped)),
  ]
  expect Set.of(conflicts(crossroads, left_is_not_east + both_stopped))
    == Set.of([left_is_not_east, both_stopped])
}

test "dropping any one answer of a conflict lets the rest of it fit" {
  given = account(:member, :south, each(:going_straight, :turning_right), :left)
    + account(:other, each(:north, :east, :south), :going_straight, each(:front, :left, :rear))
  for group in conflicts(crossroads, given) {
    expect not can_fit(crossroads, group)
    for dropped in group {
      expect can_fit(crossroads, group.filter(it => it != dropped))
    }
  }
}

// A true account with some answers left out and some got wrong.
fn muddled_account(junction: Junction, edit rng: random.Rng) -> List<Fact> {
  var given = driven_collision(junction, edit rng).filter(_ => rng.chance(0.8))
  for edit it in given {
    options = fit.options(junction, it.question)
    if rng.chance(0.15) { it.value = pick(edit rng, options) }
  }

  given
}

test "on any layout, a conflict needs each of its answers, and the other answers fit" {
  set_time_limit(5m)
  junction = any_junction()
  var rng = random.new(9), in_conflict = List<Fact>()
  for _ in 0..50 {
    given = muddled_account(junction, edit rng)
    var rest = copy given
    for group in conflicts(junction, given) {
      expect not can_fit(junction, group)
      for dropped in group {
        expect can_fit(junction, group.filter(it => it != dropped))
        rest.remove(rest.find(dropped) else panic("an answer is in two conflicts"))
      }

      in_conflict.extend(group)
    }

    expect can_fit(junction, rest)
  }

  expect in_conflict.any(it => it.question.topic.is_main)
    and in_conflict.any(it => not it.question.topic.is_main)
}
