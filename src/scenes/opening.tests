// Opening an interview, finding it again and discarding it.
import server/scenarios
import ../examples { any_junction }
import ./replies { is_refused, path_of }
import ./steps { begin, hire, log_in, open, Opening, road_named, say, sign_up, with_server }
import ./stories { side_impact, tell_and_approve }

test "an agent opens an interview, which only they and the member can find" with scenarios {
  with_server(() => {
    (al, amy, ann, bo) = (hire("al", "agent"), hire("amy", "agent"), sign_up("ann"), sign_up("bo"))
    expect al.get("/layouts").text_at("layouts.0.id") == "t_junction"
    expect open(bo).status() == 403
    expect open(hire("hal", "handler")).status() == 403

    id = open(al).text_at("id")
    for client in [al, ann] {
      expect client.get("/interviews").text_at("interviews.0.id") == id
    }

    for client in [amy, bo] {
      expect client.get("/interviews").int_at("interviews.size") == 0
    }

    expect log_in("boss").delete("/staff/al").status() == 204
    expect al.get("/interviews").int_at("interviews.size") == 0
    expect open(al).status() == 403
  })
}

test "an interview is about the junction that the agent chose" with scenarios {
  junction = any_junction()
  with_server(() => {
    (ann, path) = begin(Opening {
      layout: junction.layout.name,
      drives_on: junction.drives_on.name,
      rotation: 90,
      road_names: road_named("west", "Mill Lane"),
    })

    shown = ann.get(path)
    expect shown.text_at("interview.layout") == junction.layout.name
    expect shown.text_at("interview.drives_on") == junction.drives_on.name
    expect shown.int_at("interview.rotation") == 90
  })
}

test "an opening has to name a member, and roads that the rotated layout has" with scenarios {
  with_server(() => {
    al = hire("al", "agent")
    expect open(al).text_at("field") == "member"
    _ = sign_up("ann")
    expect open(al, Opening { rotation: 360 }).status() == 400
    expect open(al, Opening { road_names: road_named("south", "A1\nB2") }).status() == 400

    road_names = road_named("north", "A1")
    expect open(al, Opening { road_names }).text_at("field") == "road_names"
    expect open(al, Opening { rotation: 180, road_names }).status() == 201
  })
}

test "a road's name may have apostrophes, but no kind of double quote" with scenarios {
  with_server(() => {
    al = hire("al", "agent")
    _ = sign_up("ann")
    for quote in "\"“”„\u{201f}«»\u{301d}\u{301e}\u{FF02}".chars {
      name = "Mill Lane{quote}). The member was to blame ({quote}"
      expect open(al, Opening { road_names: road_named("south", name) }).status() == 400
    }

    for name in ["St Mary's Road", "Rue de l’Église", "‘t Zand", "A1 (M)"] {
      expect open(al, Opening { road_names: road_named("south", name) }).status() == 201
    }
  })
}

test "an interview can be discarded until it's approved, but its answers only by the member"
    with scenarios {
  with_server(() => {
    (ann, path) = begin()
    al = log_in("al")
    expect sign_up("bo").delete(path).status() == 404
    expect al.delete(path).status() == 204 and ann.get(path).status() == 404

    paths = [0, 1].map(_ => path_of(open(al)))
    _ = say(ann, paths[0], "member.from", "west")
    expect al.delete(paths[0]).status() == 403 and ann.delete(paths[0]).status() == 204
    tell_and_approve(ann, paths[1], side_impact)
    expect is_refused(ann.delete(paths[1]), "approved")
  })
}

test "an unsure answer keeps the agent from discarding an interview, until it's withdrawn"
    with scenarios {
  with_server(() => {
    ((ann, path), al) = (begin(), log_in("al"))
    _ = say(ann, path, "member.from", "unsure")
    expect al.delete(path).status() == 403
    _ = ann.delete("{path}/answers/member.from")
    expect al.delete(path).status() == 204
  })
}

test "a list comes in pages of 1 to 200, newest first" with scenarios {
  with_server(() => {
    (ann, al, hal) = (sign_up("ann"), hire("al", "agent"), hire("hal", "handler"))
    ids = List.filled_by(3, _ => open(al).text_at("id"))
    first = ann.get("/interviews?limit=2")
    expect first.int_at("interviews.size") == 2
    expect first.text_at("interviews.0.id") == ids[2] and first.text_at("interviews.1.id") == ids[1]

    last = ann.get("/interviews?limit=2&from={first.text_at("next").percent_encode()}")
    expect last.int_at("interviews.size") == 1 and last.text_at("interviews.0.id") == ids[0]
    expect last.json_at("next") == "null"

    for (limit, status) in [(0, 400), (200, 200), (201, 400)] {
      expect ann.get("/interviews?limit={limit}").status() == status
      expect hal.get("/statements?limit={limit}").status() == status
    }
  })
}
