import ./examples { account, crossroads, fact }

test "answers that fit have no conflict" {
  given = account(:member, :south, :going_straight, :right)
    + account(:other, :east, :going_straight, :front)
  expect conflicts(crossroads, given).is_empty()
}

test "a conflict has only the answers that it needs" {
  given = account(:member, :south, :going_straight, :right, :stopped)
    + account(:other, :east, :going_straight, :front, :stopped)
  expect conflicts(crossroads, given)
    == [[fact(:member, :motion, :motion(:stopped)), fact(:other, :motion, :motion(:stopped))]]
}

test "separate conflicts are each shown" {
  left_is_not_east: List<Fact> = [
    fact(:member, :from, :road(:south)),
    fact(:member, :manoeuvre, :manoeuvre(:turning_left)),
    fact(:member, :to, :road(:east)),
  ]

  both_stopped: List<Fact> = [
    fact(:member, :motion, :motion(:stopped)),
    fact(:other, :motion, :motion(:stopped)),
  ]
  expect Set.of(conflicts(crossroads, left_is_not_east + both_stopped))
    == Set.of([left_is_not_east, both_stopped])
}

test "dropping any one answer of a conflict lets the rest of it fit" {
  given = account(:member, :south, each(:going_straight, :turning_right), :left)
    + account(:other, each(:north, :east, :south), :going_straight, each(:front, :left, :rear))
  for group in conflicts(crossroads, given) {
    expect not can_fit(crossroads, group)
    for dropped in group {
      expect can_fit(crossroads, group.filter(it => it != dropped))
    }
  }
}
