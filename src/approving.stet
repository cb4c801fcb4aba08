// The route by which a member approves their statement.
import error
import json { Json }
import server/http { Request, Response, SignedIn }
import server/verbs { Verbs }
import ./access
import ./drafting
import ./fit
import ./progress { Context }
import ./queries
import ./reference { Reference }
import ./state { Approval, database, Interview }
import ./statement { Change }

pub fn add_routes(edit router: http.Router<Text>) {
  router.write("POST /interviews/:id/approval", approve)
}

// An interview and its reference as they were read, and the statement that it had then.
data Drafted {
  interview: Interview,
  reference: Reference?,
  statement_json: Text?,
  changes: List<Change>?,
}

fn drafted(interview: Interview, reference: Reference?) -> Drafted {
  fitting = fit.fit(interview.opening.site.junction, interview.answers.facts())
  draft = drafting.draft(interview, fitting, reference)
  Drafted {
    interview,
    reference,
    statement_json: draft.map(it => json.encode(it)),
    changes: draft?.changes,
  }
}

// The statement that would be approved is the one that the member is shown.
pub proof fn drafted_is_shown(interview: Interview, context: Context) {
  require interview.approval is none
  claim if progress.progress(interview, context) returns shown {
    if drafted(interview, context.summary.reference) returns draft {
      if draft.statement_json is some(text) {
        shown.status is :ready and shown.shows(text)
      } else {
        shown.status is not :ready
      }
    }
  }
}

fn approval_of(
  interview: Interview,
  reference: Reference?,
  draft: Drafted,
  fingerprint: Str,
  now: Moment,
) -> Approval {
  // What's approved is the statement of the answers and the reference as they stand, and the one
  // that the member named.
  claim if succeeds {
    draft.interview == interview
      and draft.reference == reference
      and draft.statement_json == result.statement_json
  }

  claim if succeeds { progress.fingerprint(result.statement_json) == fingerprint }

  claim if draft.changes is some([]) { fails }

  // And an approval of that statement is never refused, unless it's a correction of nothing.
  claim if draft.interview == interview
      and draft.reference == reference
      and draft.changes is not some([])
      and draft.statement_json is some(text)
      and progress.fingerprint(text) == fingerprint {
    succeeds
  }

  statement_json = draft.statement_json
    else fail error.conflict("a question is open, or some answers conflict", code: "not_ready")
  is_current = draft.interview == interview and draft.reference == reference
  if not is_current or progress.fingerprint(statement_json) != fingerprint {
    fail error.conflict("that isn't the current statement, so read it again", code: "changed")
  }

  if draft.changes is some([]) {
    fail error.conflict("no line differs from the approved statement", code: "unchanged")
  }

  Approval { statement_json, at: now }
}

data Consent is Json { fingerprint: Text }

fn approve(caller: SignedIn<Text>, request: Request, id: Str, consent: Consent) -> Response {
  // This comes before the change, so that other writers don't wait for the search for movements.
  draft = database.read(request, state => {
    viewer = access.viewer_for(state, caller)
    interview = access.interview(state, viewer, id)
    drafted(interview, access.read_reference(state, viewer, interview.first_id(id)))
  })

  database.write(request, caller, (state, tx) => {
    viewer = access.writer_for(state, tx)
    first_id = draft.interview.first_id(id)
    reference = access.read_reference(state, viewer, first_id)
    access.change_own(edit state, viewer, id, interview => {
      interview.approval = approval_of(interview, reference, draft, consent.fingerprint, tx.now)
    })

    if draft.changes is some(changes) {
      queries.close_corrected(edit state, viewer, first_id, changes)
    }

    http.empty(204)
  })
}
