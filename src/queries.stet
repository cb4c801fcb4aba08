// The routes by which a claims handler queries a line of a statement, and its member replies.
import codec
import error
import json { Json }
import server/http { Created, Reply, Request, Response, SignedIn }
import server/verbs { Verbs }
import ./access { Viewer }
import ./interviews
import ./state { database, is_closed_as, Query, QueryKey, State }
import ./statement { Change }

pub fn add_routes(edit router: http.Router<Text>) {
  router.write("POST /statements/:id/queries", ask)
  router.write("POST /interviews/:id/queries/:query/reply", reply)
}

pub data QueryView {
  id: Text,
  statement: Text,
  question: Text,
  text: Text,
  status: Text,
  reply: Text?,
}

pub QueryView is Json { writes_null = true }

fn view(query: Query) -> QueryView {
  (status, words): (Text, Text?) = match query.status {
    :open => ("open", none)
    :replied(text) => ("replied", text)
    :corrected => ("corrected", none)
  }

  Query { id, statement: put_on, question, text, .. } = query
  QueryView { id, statement: put_on, question, text, status, reply: words }
}

pub fn views(state: State, viewer: Viewer, first_id: Str) -> List<QueryView> {
  access.queries(state, viewer, first_id).map(view)
}

type Remark = Text where is_remark(it), "must be 1 to 500 characters on one line, and not blank"

fn is_remark(text: Str) -> Bool {
  text.char_count() <= 500 and not text.is_blank() and not text.char_list().any(is_line_break)
}

fn is_line_break(c: Char) -> Bool { c is '\n'..='\r' | '\u{85}' | '\u{2028}' | '\u{2029}' }

data NewQuery is Json { question: Text, text: Remark }

fn ask(caller: SignedIn<Text>, request: Request, id: Str, new: NewQuery) -> Response {
  // An id from `tx.new_id()` has a counter, whose gaps could give away an open correction.
  query_id = codec.hex(Random.bytes(16))
  database.write(request, caller, (state, tx) => {
    viewer = access.writer_for(state, tx)
    interview = access.approved_interview(state, viewer, id)
    interviews.check_not_superseded(state, id)

    line = error.check_field(
      "question",
      statement.lines_in(interview.approved_json()).first_where(it => it.question == new.question),
      "has no line in that statement",
    )

    if state.open_query(interview.first_id(id), line.question) is not none {
      fail error.conflict("that question has an open query", code: "already_open")
    }

    query = Query { id: query_id, statement: id, question: line.question, text: new.text }
    access.add_query(edit state, viewer, query)
    Created(view(query)).respond()
  })
}

data NewReply is Json { text: Remark }

fn reply(caller: SignedIn<Text>, request: Request, id: Str, query: Str, new: NewReply) -> Response {
  database.write(request, caller, (state, tx) => {
    viewer = access.writer_for(state, tx)
    first_id = access.own_interview(state, viewer, id).first_id(id)
    (key, _) = error.found(state.queries.find(it => it.id, (first_id, query)))
    http.json_of(200, view(access.close_query(edit state, viewer, key, :replied(new.text))))
  })
}

// This goes in the change that approves the correction, so that it finds every query up to then.
pub fn close_corrected(edit state: State, viewer: Viewer, first_id: Str, changes: [Change]) {
  claim if succeeds { only_corrects(old state, state, viewer.id) }

  for change in changes {
    key = state.open_query(first_id, change.question) else continue
    _ = access.close_query(edit state, viewer, key, :corrected)
  }
}

spec fn only_corrects(before: State, after: State, member: Str) -> Bool {
  after.queries.has_same_origin(before.queries) and every key: QueryKey {
    identical(after.queries.row(key), before.queries.row(key))
      or is_closed_as(before.queries.row(key), after.queries.row(key), member, :corrected)
  }
}
