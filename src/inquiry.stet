// Chooses the next question, and says what the answers establish.
import ./answers { Answer, Answers }
import ./facts { all_questions, Question, Topic, Value, Vehicle }
import ./fit { Fit, Part }
import ./junction { Junction }

// A layout has no question to which it allows only one answer.
pub fn questions(junction: Junction) -> List<Question> {
  all_questions.filter(question => fit.options(junction, question).size > 1)
}

// Whether two accounts of one vehicle differ in its movement, in the place along it, or in the road
// that the second vehicle's movement began on.
spec fn go_different_ways(one: Part, other: Part) -> Bool {
  one.movement != other.movement
    or one.place != other.place
    or one.other_road() != other.other_road()
}

// Whatever the answer is, it rules out one of two such accounts that both still fit.
spec fn separates(fitting: Fit, question: Question) -> Bool {
  any one in fitting.parts(question.vehicle) {
    any other in fitting.parts(question.vehicle) {
      go_different_ways(one, other) and one.value(question.topic) != other.value(question.topic)
    }
  }
}

pub spec fn has_said_oncoming(answers: Answers, vehicle: Vehicle) -> Bool {
  answers.get(Question { vehicle, topic: :lane }) is some(:said(:lane(:oncoming_side)))
    or answers.get(Question { vehicle, topic: :next_lane }) is some(:said(:lane(:oncoming_side)))
}

// Every main question has an answer, and no other would separate anything.
spec fn is_narrowed_down(fitting: Fit, answers: Answers) -> Bool {
  every question in all_questions {
    answers.get(question) is not none
      or (not question.topic.is_main and fitting.values(question).size <= 1)
  }
}

// The main questions come first, in order. After them comes whichever question splits the remaining
// movements and places the most ways, until none would split them. Last come the lanes that would
// be inferred to be on the oncoming side, in order.
pub fn next_question(fitting: Fit, answers: Answers) -> Question? {
  claim if result is some(question) { answers.get(question) is none }
  claim if result is some(question) and not is_narrowed_down(fitting, answers) {
    question.topic.is_main or (fitting.values(question).size > 1 and separates(fitting, question))
  }

  claim if result is some(question) and is_narrowed_down(fitting, answers) {
    finding(fitting, answers, question) is :inferred(:lane(:oncoming_side))
      and not has_said_oncoming(answers, question.vehicle)
  }

  claim if result is none { is_narrowed_down(fitting, answers) }
  claim if result is none {
    every question in all_questions {
      answers.get(question) is not none or not needs_confirming(fitting, answers, question)
    }
  }

  open = all_questions.filter(question => answers.get(question) is none)
  if open.first_where(question => question.topic.is_main) is some(question) { return question }

  best = try open.max_by(question => fitting.values(question).size)
  proof two_answers_separate(fitting, best)
  if fitting.values(best).size > 1 { return best }

  open.first_where(question => needs_confirming(fitting, answers, question))
}

// A reader holds the oncoming side against a driver, and one muddled answer can leave it as all
// that fits. So the member is asked, unless they've put that vehicle there themselves.
fn needs_confirming(fitting: Fit, answers: Answers, question: Question) -> Bool {
  oncoming = Value.lane(:oncoming_side)
  question.topic is :lane | :next_lane
    and fitting.values(question) == [oncoming]
    and [Topic.lane, :next_lane].all(
      topic => answers.get(Question { ..question, topic }) != Answer.said(oncoming)
    )
}

proof fn two_answers_separate(fitting: Fit, question: Question) {
  claim if not question.topic.is_main and fitting.values(question).size > 1 {
    separates(fitting, question)
  }

  values = fitting.values(question)
  if question.topic.is_main or values.size <= 1 { return }
  parts = fitting.parts(question.vehicle)
  one = parts.first_where(part => part.value(question.topic) == values[0]) else return
  other = parts.first_where(part => part.value(question.topic) == values[1]) else return
  prove go_different_ways(one, other)
}

// `unknown` holds the answers that still fit.
pub type Finding = stated(Value) | inferred(Value) | unknown(List<Value>)

pub fn finding(fitting: Fit, answers: Answers, question: Question) -> Finding {
  // What the member said is reported as they said it, and nothing else is put in their mouth.
  claim every value: Value {
    (result == Finding.stated(value)) == (answers.get(question) == Answer.said(value))
  }

  // An inference is true of every part that the vehicle can have had.
  claim if result is :inferred(value) {
    every part in fitting.parts(question.vehicle) { part.value(question.topic) == value }
  }

  claim if result is :inferred(value) { fitting.values(question) == [value] }

  if answers.get(question) is some(:said(value)) { return :stated(value) }
  possible = fitting.values(question)
  if possible is [only] { :inferred(only) } else { :unknown(possible) }
}
