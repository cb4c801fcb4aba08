// Finds which answers can't fit together. It only reports them, and never picks one as the wrong
// one.
import ./facts { Fact }
import ./fit { can_fit }
import ./junction { Junction }

// Returns groups of facts that can't all be true. No fact is in two groups, and those that are in
// none fit together.
pub fn conflicts(junction: Junction, given: [Fact]) -> List<List<Fact>> {
  claim result.is_empty() == can_fit(junction, given)
  claim every group in result {
    not can_fit(junction, group) and group.all(fact => given.has(fact))
  }

  var groups = List<List<Fact>>(), rest = copy given
  while not can_fit(junction, rest) {
    group = narrowed(junction, rest)
    rest.retain(fact => not group.has(fact))
    groups.push(group)
  }

  groups
}

// Leaves out each fact that the conflict doesn't need.
fn narrowed(junction: Junction, given: [Fact]) -> List<Fact> {
  proved require not can_fit(junction, given)
  claim not can_fit(junction, result) and result.all(fact => given.has(fact))

  // The details go first, so that a conflict is put in terms of the main answers where it can be.
  var needed = copy given
  for fact in given.sorted_by(it => it.question.topic.is_main) {
    without = needed.filter(it => it != fact)
    if not can_fit(junction, without) { needed = without }
  }

  needed
}
