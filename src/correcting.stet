// The route by which a member opens a correction of a statement that they've approved.
import error
import server/http { Created, Reply, Request, Response, SignedIn }
import server/private_rows { Private }
import server/verbs { Verbs }
import ./access
import ./interviews
import ./state { database, Earlier, Interview, Opening }

pub fn add_routes(edit router: http.Router<Text>) {
  router.write("POST /interviews/:id/correction", open)
}

fn open(caller: SignedIn<Text>, request: Request, id: Str) -> Response {
  database.write(request, caller, (state, tx) => {
    corrected = access.own_interview(state, access.writer_for(state, tx), id)
    approval = corrected.approval
      else fail error.conflict("the statement hasn't been approved", code: "not_approved")
    interviews.check_not_superseded(state, id)
    if state.interviews.count_by(it => it.corrected, id) > 0 {
      fail error.conflict("a correction of it is still open", code: "being_corrected")
    }

    earlier = Earlier { id, first_id: corrected.first_id(id), approval }
    opening = Opening { ..corrected.opening, at: tx.now, corrects: earlier }
    (new_id, correction) = (tx.new_id(), Interview { opening, answers: corrected.answers })
    summary = interviews.summary(state, new_id, correction)
    state.interviews.insert(new_id, Private(tx.user_id, correction))
    Created(summary).respond()
  })
}
