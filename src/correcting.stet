// The route by which a member opens a correction of a statement that they've approved.
import error
import server/http { Created, Reply, Request, Response, SignedIn }
import server/private_rows { Private }
import server/verbs { Verbs }
import ./access
import ./interviews
import ./state { database, Earlier, Interview, Opening }

pub fn add_routes(edit router: http.Router<Text>) {
  router.write("POST /interviews/:id/correction", open)
}

fn correction_of(id: Str, corrected: Interview, now: Moment) -> Interview {
  claim fails == (corrected.approval is none)
  claim if succeeds {
    result.is_new_correction_of(id, corrected)
      and result.opening.corrects is some(earlier)
      and earlier.id == id
  }

  approval = corrected.approval
    else fail error.conflict("the statement hasn't been approved", code: "not_approved")
  corrects = Earlier { id, first_id: corrected.first_id(id), approval }
  Interview {
    opening: Opening { ..corrected.opening, at: now, corrects },
    answers: corrected.answers,
  }
}

fn open(caller: SignedIn<Text>, request: Request, id: Str) -> Response {
  database.write(request, caller, (state, tx) => {
    viewer = access.writer_for(state, tx)
    corrected = access.own_interview(state, viewer, id)
    correction = correction_of(id, corrected, tx.now)
    interviews.check_not_superseded(state, id)
    if state.interviews.find(it => it.corrected, id) is not none {
      fail error.conflict("a correction of it is still open", code: "being_corrected")
    }

    new_id = tx.new_id()
    summary = interviews.summary(state, viewer, new_id, correction)
    state.interviews.insert(new_id, Private(tx.user_id, correction))
    Created(summary).respond()
  })
}
