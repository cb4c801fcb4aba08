// Chooses the next question, and says what the answers establish.
import ./answers { Answer, Answers }
import ./facts { all_questions, Question, Value }
import ./fit { Fit, Part }
import ./junction { Junction }

// A layout has no question to which it allows only one answer.
pub fn questions(junction: Junction) -> List<Question> {
  all_questions.filter(question => fit.options(junction, question).size > 1)
}

// Whether two accounts of one vehicle differ in its movement, in the place along it, or in the road
// that the second vehicle's movement began on.
spec fn go_different_ways(one: Part, other: Part) -> Bool {
  one.movement != other.movement
    or one.place != other.place
    or one.other_road() != other.other_road()
}

// Whatever the answer is, it rules out one of two such accounts that both still fit.
spec fn separates(fitting: Fit, question: Question) -> Bool {
  any one in fitting.parts(question.vehicle) {
    any other in fitting.parts(question.vehicle) {
      go_different_ways(one, other) and one.value(question.topic) != other.value(question.topic)
    }
  }
}

// The main questions come first, in order. After them comes whichever question splits the remaining
// movements and places the most ways, until none would split them.
pub fn next_question(fitting: Fit, answers: Answers) -> Question? {
  claim if result is some(question) { answers.get(question) is none }
  claim if result is some(question) { question.topic.is_main or fitting.values(question).size > 1 }
  claim if result is some(question) { question.topic.is_main or separates(fitting, question) }
  claim if result is none {
    every question in all_questions {
      answers.get(question) is not none
        or (not question.topic.is_main and fitting.values(question).size <= 1)
    }
  }

  open = all_questions.filter(question => answers.get(question) is none)
  if open.first_where(question => question.topic.is_main) is some(question) { return question }

  best = try open.max_by(question => fitting.values(question).size)
  proof two_answers_separate(fitting, best)
  if fitting.values(best).size > 1 { best } else { none }
}

proof fn two_answers_separate(fitting: Fit, question: Question) {
  claim if not question.topic.is_main and fitting.values(question).size > 1 {
    separates(fitting, question)
  }

  values = fitting.values(question)
  if question.topic.is_main or values.size <= 1 { return }
  parts = fitting.parts(question.vehicle)
  one = parts.first_where(part => part.value(question.topic) == values[0]) else return
  other = parts.first_where(part => part.value(question.topic) == values[1]) else return
  prove go_different_ways(one, other)
}

// `unknown` holds the answers that still fit.
pub type Finding = stated(Value) | inferred(Value) | unknown(List<Value>)

pub fn finding(fitting: Fit, answers: Answers, question: Question) -> Finding {
  // What the member said is reported as they said it, and nothing else is put in their mouth.
  claim every value: Value {
    (result == Finding.stated(value)) == (answers.get(question) == Answer.said(value))
  }

  // An inference is true of every part that the vehicle can have had.
  claim if result is :inferred(value) {
    every part in fitting.parts(question.vehicle) { part.value(question.topic) == value }
  }

  if answers.get(question) is some(:said(value)) { return :stated(value) }
  possible = fitting.values(question)
  if possible is [only] { :inferred(only) } else { :unknown(possible) }
}
