// What the member has said. Only `set` and `withdraw` change it, one question at a time.
import server/store
import ./facts { all_questions, Fact, Question, Value }

pub type Answer = unsure | said(Value)

pub type Answers { given: Map<Question, Answer> = Map() }
pub Answers is store.Row
pub Answers is Equal

pub fn Answers.new() -> Answers { Answers {} }

pub fn Answers.get(self, question: Question) -> Answer? { @given.get(question) }

pub fn Answers.is_empty(self) -> Bool { @given.is_empty() }

// Keeps the answer whether or not it fits the others.
pub fn Answers.set(edit self, question: Question, answer: Answer) {
  claim @get(question) == answer
  claim every other: Question { other == question or @get(other) == (old self).get(other) }

  @given[question] = answer
}

pub fn Answers.withdraw(edit self, question: Question) {
  claim @get(question) is none
  claim every other: Question { other == question or @get(other) == (old self).get(other) }

  _ = @given.swap_remove(question)
}

// The definite answers. Their order doesn't depend on the order in which they were given.
pub fn Answers.facts(self) -> List<Fact> {
  claim every fact in result { @get(fact.question) == Answer.said(fact.value) }

  // No answer is quietly left out of the search.
  claim every question: Question {
    if @get(question) is some(:said(value)) { result.has(Fact { question, value }) }
  }

  all_questions.filter_map(question => {
    :said(value) = try @get(question) else return none
    Fact { question, value }
  })
}
