// An interview as its member and agent see it. Its answers, its queries, its reference and an
// approved statement are saved. The conflicts, the movements, the next question and a draft are
// worked out afresh each time.
import codec
import json { Json, RawJson }
import sha256
import ./answers { Answer }
import ./conflicts
import ./drafting
import ./facts { all_questions, Fact, Question, Vehicle }
import ./fit { Fit }
import ./inquiry
import ./interviews { Summary }
import ./junction { Lane }
import ./movements { Manoeuvre }
import ./queries { QueryView }
import ./site { Site }
import ./state { Interview }
import ./wording

pub data Option { value: Text, text: Text }
pub data QuestionView is Json { id: Text, text: Text, options: List<Option> }

// Every answer that the layout allows is offered, even one that conflicts with an earlier answer.
// Offering only those that fit would put words in the member's mouth.
fn options(site: Site, question: Question) -> List<Answer> {
  fit.options(site.junction, question).map(value => Answer.said(value)) + [Answer.unsure]
}

fn option(site: Site, question: Question, answer: Answer) -> Option {
  match answer {
    :unsure => Option { value: "unsure", text: "You aren't sure." }
    :said(value) => Option {
      value: wording.value_id(site, value),
      text: wording.sentence(site, :interview, Fact { question, value }),
    }
  }
}

pub fn answer_with_id(site: Site, question: Question, id: Str) -> Answer? {
  // The answer that's saved is the one that's shown with this id, and never a near match.
  claim if result is some(answer) { option(site, question, answer).value == id }

  options(site, question).first_where(answer => option(site, question, answer).value == id)
}

pub fn question_view(site: Site, question: Question) -> QuestionView {
  QuestionView {
    id: wording.question_id(question),
    text: wording.prompt(question),
    options: options(site, question).map(answer => option(site, question, answer)),
  }
}

pub data AnswerView { question: Text, value: Text, text: Text }

fn answer_view(site: Site, question: Question, answer: Answer) -> AnswerView {
  Option { value, text } = option(site, question, answer)
  AnswerView { question: wording.question_id(question), value, text }
}

fn conflict_view(site: Site, group: [Fact]) -> List<AnswerView> {
  group.map(fact => answer_view(site, fact.question, :said(fact.value)))
}

pub data MovementView { from: Text, lane: Lane, manoeuvre: Manoeuvre, to: Text, next_lane: Lane }
pub data Movements { member: List<MovementView>, other: List<MovementView> }

fn movement_views(site: Site, fitting: Fit, vehicle: Vehicle) -> List<MovementView> {
  var distinct = List<movements.Movement>()
  for run in fitting.parts(vehicle).chunks_by(part => part.movement) {
    distinct.push_unique(run[0].movement)
  }

  distinct.map(it => MovementView {
    from: site.compass_point(it.from).name,
    lane: it.lane,
    manoeuvre: it.manoeuvre,
    to: site.compass_point(it.to).name,
    next_lane: it.next_lane,
  })
}

pub type Status = asking | conflict | ready | approved

pub data Progress {
  interview: Summary,
  status: Status,
  answers: List<AnswerView>,
  conflicts: List<List<AnswerView>> = [],
  next_question: QuestionView? = none,
  movements: Movements? = none,
  statement: RawJson? = none,
  fingerprint: Text? = none,
  queries: List<QueryView>,
}

pub Progress is Json { writes_null = true }

// The statement is this JSON, and the fingerprint is that statement's own.
pub spec fn Progress.shows(self, statement_json: Str) -> Bool {
  @fingerprint == fingerprint(statement_json)
    and identical(@statement, RawJson.read_json(statement_json))
}

// What's shown beside an interview, from other rows. Only the summary's reference affects the rest
// of the view, by heading a statement that isn't approved yet.
pub data Context { summary: Summary, queries: List<QueryView> }

// Its claims say that it passes on what the other modules found, with nothing changed or dropped.
pub fn progress(interview: Interview, context: Context) -> Progress {
  spec junction = interview.opening.site.junction
  spec given = interview.answers

  claim every question: Question {
    if given.get(question) is some(answer) {
      result.answers.has(answer_view(interview.opening.site, question, answer))
    }
  }

  claim (result.status is :approved) == (interview.approval is not none)
  claim if interview.approval is some(approval) { result.shows(approval.statement_json) }

  claim if interview.approval is none {
    (result.status is :conflict) == fit.fit(junction, given.facts()).is_empty()
  }

  claim if result.status is :conflict {
    result.conflicts == conflicts.conflicts(junction, given.facts())
      .map(group => conflict_view(interview.opening.site, group))
  }

  claim (result.next_question is not none) == (result.status is :asking)
  claim if result.next_question is some(shown) {
    inquiry.next_question(fit.fit(junction, given.facts()), given) is some(question)
      and shown.id == wording.question_id(question)
  }

  claim if result.status is :asking | :conflict {
    result.statement is none and result.fingerprint is none
  }

  claim if result.status is :ready {
    drafting.draft(interview, fit.fit(junction, given.facts()), context.summary.reference)
        is some(draft)
      and result.shows(json.encode(draft))
  }

  (site, answers) = (interview.opening.site, interview.answers)
  var shown = Progress {
    interview: context.summary,
    queries: context.queries,
    status: :asking,
    answers: all_questions.filter_map(
      question => answer_view(site, question, try answers.get(question))
    ),
  }

  if interview.approval is some(approval) {
    shown.show_statement(:approved, approval.statement_json)
    return shown
  }

  fitting = fit.fit(site.junction, answers.facts())
  if fitting.is_empty() {
    shown.status = :conflict
    shown.conflicts =
      conflicts.conflicts(site.junction, answers.facts()).map(group => conflict_view(site, group))
    return shown
  }

  shown.movements = Movements {
    member: movement_views(site, fitting, :member),
    other: movement_views(site, fitting, :other),
  }

  shown.next_question =
    inquiry.next_question(fitting, answers).map(question => question_view(site, question))
  if drafting.draft(interview, fitting, context.summary.reference) is some(draft) {
    shown.show_statement(:ready, json.encode(draft))
  }

  shown
}

// With the same junction and answers, two unapproved interviews have the same status and next
// question. So neither depends on the rotation, the queries or the reference.
pub proof fn only_junction_and_answers_decide_step(
  one: Interview,
  other: Interview,
  contexts: (Context, Context),
) {
  require one.opening.site.junction == other.opening.site.junction
  require identical(one.answers, other.answers) and one.approval is none and other.approval is none
  claim if progress(one, contexts.0) returns first {
    if progress(other, contexts.1) returns second {
      first.status == second.status and first.next_question?.id == second.next_question?.id
    }
  }
}

// Whatever its reference is, an interview shows the same answers, conflicts and movements.
pub proof fn reference_changes_no_answer(interview: Interview, contexts: (Context, Context)) {
  claim if progress(interview, contexts.0) returns first {
    if progress(interview, contexts.1) returns second {
      first.answers == second.answers
        and first.conflicts == second.conflicts
        and first.movements == second.movements
    }
  }
}

fn Progress.show_statement(edit self, status: Status, statement_json: Str) {
  @status = status
  @statement = as_json(statement_json)
  @fingerprint = fingerprint(statement_json)
}

pub fn as_json(statement_json: Str) -> RawJson {
  RawJson.read_json(statement_json) else panic("a statement is always written as JSON")
}

// Names a statement and its diagram exactly, so that an approval can say which one it's for.
pub fn fingerprint(statement_json: Str) -> Text { codec.hex(sha256.sha256(statement_json)) }
