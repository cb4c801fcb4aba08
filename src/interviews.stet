// The routes by which an agent opens an interview and sets its reference, and by which it's found
// again or discarded.
import error
import json { Json }
import server/http { Created, Reply, Request, Response, SignedIn }
import server/private_rows { Private }
import server/verbs { Verbs }
import ./access { Viewer }
import ./junction { DrivingSide, Junction, Layout }
import ./reference { Reference }
import ./site { Degrees, NewRoadName, Site }
import ./state { database, Interview, Opening, State }

pub fn add_routes(edit router: http.Router<Text>) {
  router.read("GET /layouts", list_layouts)
  router.write("POST /interviews", open)
  router.read("GET /interviews", list)
  router.write("PUT /interviews/:id/reference", set_reference)
  router.write("DELETE /interviews/:id", discard)
}

// A road's id is its direction from the junction, before any rotation.
data RoadView { id: Text, lanes_each_way: Int }
data LayoutView { id: Layout, description: Text, roads: List<RoadView> }
data Layouts is Json { layouts: List<LayoutView> }

fn list_layouts(_: SignedIn<Text>) -> Layouts {
  layouts = Layout.all.map(layout => {
    roads = layout.roads()
      .map(road => RoadView { id: road.name, lanes_each_way: layout.lanes_each_way(road) })
    LayoutView { id: layout, description: layout.description, roads }
  })

  Layouts { layouts }
}

pub data Summary {
  id: Text,
  member: Text,
  layout: Layout,
  drives_on: DrivingSide,
  rotation: Int,
  opened_at: Moment,
  approved_at: Moment?,
  corrects: Text?,
  superseded_by: Text?,
  open_queries: Int,
  reference: Reference?,
}

pub Summary is Json { writes_null = true }

pub fn summary(state: State, viewer: Viewer, id: Str, interview: Interview) -> Summary {
  Opening { member_name, site, at, corrects, .. } = interview.opening
  Junction { layout, drives_on } = site.junction
  first_id = interview.first_id(id)
  Summary {
    id,
    member: member_name,
    layout,
    drives_on,
    rotation: site.rotation,
    opened_at: at,
    approved_at: interview.approval?.at,
    corrects: corrects?.id,
    superseded_by: state.superseded_by(id),
    open_queries: state.count_open_queries(first_id),
    reference: access.read_reference(state, viewer, first_id),
  }
}

pub fn check_not_superseded(state: State, id: Str) {
  if state.superseded_by(id) is not none {
    fail error.conflict("a correction of that version has been approved", code: "superseded")
  }
}

// `road_names` is keyed by the real compass, so after the rotation.
data NewInterview is Json {
  member: Text,
  layout: Layout,
  drives_on: DrivingSide,
  rotation: Degrees = 0,
  road_names: Map<Text, NewRoadName> = Map(),
}

fn NewInterview.site(self) -> Site {
  var site = Site {
    junction: Junction { layout: @layout, drives_on: @drives_on },
    rotation: @rotation,
  }

  for compass_point, name in @road_names {
    road = error.check_field(
      "road_names",
      site.road_called(compass_point),
      "has a direction in which the rotated layout has no road",
    )
    site.road_names[road] = name
  }

  site
}

fn open(caller: SignedIn<Text>, request: Request, new: NewInterview) -> Response {
  database.write(request, caller, (state, tx) => {
    viewer = access.writer_for(state, tx)
    viewer.check_job(:agent)
    member = error.check_field("member", tx.members.by_name(new.member), "isn't anyone's name")
    opening = Opening { member_name: member.name, agent: tx.user_id, site: new.site(), at: tx.now }
    (id, interview) = (tx.new_id(), Interview { opening })
    state.interviews.insert(id, Private(member.id, interview))
    Created(summary(state, viewer, id, interview)).respond()
  })
}

pub type PageSize = Int where 1 <= it <= 200
pub data Paging is http.Query { from: Text = "", limit: PageSize = 50 }

data Interviews { interviews: List<Summary>, next: Text? }
Interviews is Json { writes_null = true }

fn list(caller: SignedIn<Text>, request: Request, paging: Paging) -> Interviews {
  database.read(request, state => {
    viewer = access.viewer_for(state, caller)
    rows = state.interviews.all_with_key(it => it.person, viewer.id).reversed()
    page = rows.page(
      paging.from,
      paging.limit,
      (id, stored) => summary(state, viewer, id, try access.read_interview(viewer, stored)),
    )
    Interviews { interviews: page.items, next: page.next }
  })
}

data NewReference is Json { reference: Reference }

fn set_reference(caller: SignedIn<Text>, request: Request, id: Str, new: NewReference) -> Response {
  database.write(request, caller, (state, tx) => {
    viewer = access.writer_for(state, tx)
    access.set_reference(edit state, viewer, id, new.reference)
    http.json_of(200, summary(state, viewer, id, access.interview(state, viewer, id)))
  })
}

fn discard(caller: SignedIn<Text>, request: Request, id: Str) -> Response {
  database.write(request, caller, (state, tx) => {
    access.discard(edit state, access.writer_for(state, tx), id)
    http.empty(204)
  })
}
