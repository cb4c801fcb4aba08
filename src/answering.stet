// The routes by which a member answers an interview's questions.
import error
import json { Json }
import server/http { Request, Response, SignedIn }
import server/verbs { Verbs }
import ./access
import ./answers { Answers }
import ./facts { Question }
import ./inquiry
import ./interviews
import ./progress { Context, Progress, QuestionView }
import ./queries
import ./site { Site }
import ./state { database, Interview }
import ./wording

pub fn add_routes(edit router: http.Router<Text>) {
  router.read("GET /interviews/:id", show)
  router.read("GET /interviews/:id/questions", list_questions)
  router.write("PUT /interviews/:id/answers/:question", answer)
  router.write("DELETE /interviews/:id/answers/:question", withdraw)
}

fn show(caller: SignedIn<Text>, request: Request, id: Str) -> Progress {
  database.read(request, state => {
    viewer = access.viewer_for(state, caller)
    interview = access.interview(state, viewer, id)
    progress.progress(interview, Context {
      summary: interviews.summary(state, viewer, id, interview),
      queries: queries.views(state, viewer, interview.first_id(id)),
    })
  })
}

data Questions is Json { questions: List<QuestionView> }

fn list_questions(caller: SignedIn<Text>, request: Request, id: Str) -> Questions {
  database.read(request, state => {
    site = access.interview(state, access.viewer_for(state, caller), id).opening.site
    Questions {
      questions: inquiry.questions(site.junction).map(it => progress.question_view(site, it)),
    }
  })
}

fn question_at(site: Site, id: Str) -> Question {
  question = error.found(wording.question_with_id(id))
  if not inquiry.questions(site.junction).has(question) { fail error.not_found() }
  question
}

data NewAnswer is Json { value: Text }

fn answer(
  caller: SignedIn<Text>,
  request: Request,
  id: Str,
  question: Str,
  new: NewAnswer,
) -> Response {
  change_then_show(caller, request, id, (site, answers) => {
    asked = question_at(site, question)
    given = progress.answer_with_id(site, asked, new.value)
    answers.set(asked, error.check_field("value", given, "isn't one of the question's options"))
  })
}

fn withdraw(caller: SignedIn<Text>, request: Request, id: Str, question: Str) -> Response {
  change_then_show(caller, request, id, (site, answers) => {
    answers.withdraw(question_at(site, question))
  })
}

// The search for movements runs after the change, so that other writers don't wait for it.
fn change_then_show(
  caller: SignedIn<Text>,
  request: Request,
  id: Str,
  change: pure fn(Site, edit Answers) fails error.Error,
) -> Response {
  saved = database.write(request, caller, (state, tx) => {
    access.change_own(edit state, access.writer_for(state, tx), id, interview => {
      change_answers(edit interview, change)
    })

    http.empty(204)
  })

  if saved.status == 204 { http.json_of(200, show(caller, request, id)) } else { saved }
}

// This exists for its claim. The proof that no route changes an interview's opening needs to be
// told that `change`, whatever it is, leaves that alone.
fn change_answers(
  edit interview: Interview,
  change: pure fn(Site, edit Answers) fails error.Error,
) {
  claim identical(interview.opening, old interview.opening)

  change(interview.opening.site, edit interview.answers)
}
