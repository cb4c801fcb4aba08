// The routes by which a claims handler reads approved statements.
import json { Json, RawJson }
import server/http { Request, SignedIn }
import server/verbs { Verbs }
import ./access
import ./interviews { Paging, Summary }
import ./progress
import ./queries { QueryView }
import ./reference { Reference }
import ./state { database }

pub fn add_routes(edit router: http.Router<Text>) {
  router.read("GET /statements", list)
  router.read("GET /statements/:id", show)
}

data Statements { statements: List<Summary>, next: Text? }
Statements is Json { writes_null = true }

// An empty reference is refused, and isn't taken for no filter.
data Filter { reference: Reference? }
Filter is http.Query { null_is_none = false }

fn list(caller: SignedIn<Text>, request: Request, paging: Paging, filter: Filter) -> Statements {
  database.read(request, state => {
    viewer = access.viewer_for(state, caller)
    viewer.check_job(:handler)
    rows = state.interviews.all_by(it => it.approved).reversed()
    page = rows.page(paging.from, paging.limit, (id, stored) => {
      if state.superseded_by(id) is not none { return none }
      summary = interviews.summary(state, viewer, id, try access.read_approved(viewer, stored))
      wanted = filter.reference else return summary
      if reference.is_match(summary.reference, wanted) { summary } else { none }
    })

    Statements { statements: page.items, next: page.next }
  })
}

data Approved is Json {
  interview: Summary,
  statement: RawJson,
  fingerprint: Text,
  queries: List<QueryView>,
}

fn show(caller: SignedIn<Text>, request: Request, id: Str) -> Approved {
  database.read(request, state => {
    viewer = access.viewer_for(state, caller)
    interview = access.approved_interview(state, viewer, id)
    Approved {
      interview: interviews.summary(state, viewer, id, interview),
      statement: progress.as_json(interview.approved_json()),
      fingerprint: progress.fingerprint(interview.approved_json()),
      queries: queries.views(state, viewer, interview.first_id(id)),
    }
  })
}
