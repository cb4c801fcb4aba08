test "an unsure answer isn't a fact, and nor is a withdrawn one" {
  question = Question { vehicle: :other, topic: :touched }
  var answers = Answers.new()
  answers.set(question, :said(:zone(:left)))
  expect answers.facts() == [Fact { question, value: :zone(:left) }]
  answers.set(question, :unsure)
  expect answers.facts().is_empty() and not answers.is_empty()
  answers.withdraw(question)
  expect answers.is_empty()
}
