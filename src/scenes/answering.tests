// Giving, changing and withdrawing answers.
import json
import tasks
import server/scenarios { kill, start }
import ../progress { QuestionView }
import ./replies { diagram_in, step }
import ./steps { begin, log_in, Opening, road_named, say, sign_up, with_server }
import ./stories { begin_told, side_impact }

test "an interview asks its questions, narrows the movements and drafts a statement"
    with scenarios {
  with_server(() => {
    (ann, path) = begin(Opening { road_names: road_named("south", "Mill Lane") })
    first = ann.get(path)
    expect first.text_at("next_question.text")
      == "Which road did your vehicle come from? A reversing vehicle is described by the way that it had driven in, so one backing out of a side road was bound for that road. If you didn't see it drive in, say that you're unsure where it came from and what it was doing."
    expect first.text_at("next_question.options.1.text")
      == `Your vehicle came from the road to the south ("Mill Lane").`
    expect first.text_at("next_question.options.3.value") == "unsure"
    expect ann.get("{path}/questions").int_at("questions.size") == 18

    var done = first
    for (question, value) in side_impact.answers() {
      expect step(done) == question
      done = say(ann, path, question, value)
    }

    expect step(done) == "ready" and done.int_at("answers.size") == side_impact.answers().size
    expect done.int_at("movements.member.size") == 1 and done.int_at("movements.other.size") == 2
    expect done.text_at("statement.text")
      .contains("[Inferred] The member's vehicle was touched in the junction.")

    // The other vehicle's lane is left open, both in the movements and in the statement.
    expect done.json_at("movements.other.1")
      == `{"from":"south","lane":"oncoming_side","manoeuvre":"turning_right","to":"east","next_lane":"own_side"}`
    expect done.text_at("statement.lines.15.question") == "other.lane"
    expect done.json_at("statement.lines.15.values") == `["own_side","oncoming_side"]`

    roads = diagram_in(done).roads
    expect roads.filter_map(road => road.name.map(name => (road.id, name)))
      == [("south", "Mill Lane")]
  })
}

test "answers that can't fit are kept and shown until the member changes one" with scenarios {
  with_server(() => {
    (ann, path) = begin_told(side_impact)
    muddled = say(ann, path, "member.touched", "left")
    expect muddled.text_at("status") == "conflict" and muddled.json_at("statement") == "null"
    expect muddled.json_at("conflicts.0").contains("Your vehicle was touched on its left side.")
    expect muddled.text_at("answers.3.value") == "left"
      and muddled.int_at("answers.size") == side_impact.answers().size

    kill()
    start([])
    expect ann.get(path).body == muddled.body
    expect ann.delete("{path}/answers/member.touched").text_at("next_question.id")
      == "member.touched"
    expect say(ann, path, "member.touched", "right").text_at("status") == "ready"
  })
}

test "each option is kept as it was given, and leaves the other answers alone" with scenarios {
  set_time_limit(120s)
  with_server(() => {
    (ann, path) = begin(Opening { rotation: 45 })
    questions = json.decode<List<QuestionView>>(ann.get("{path}/questions").json_at("questions"))
    var given = List<(Text, Text, Text)>()
    for question in questions {
      for at, option in question.options.reversed() {
        if at > 0 { _ = given.pop() }
        given.push((question.id, option.value, option.text))
        reply = say(ann, path, question.id, option.value)
        expect reply.int_at("answers.size") == given.size
        for index, answer in given {
          shown =
            ["question", "value", "text"].map(field => reply.text_at("answers.{index}.{field}"))
          expect (shown[0], shown[1], shown[2]) == answer
        }
      }
    }
  })
}

test "only the member answers, and only with one of the layout's options" with scenarios {
  with_server(() => {
    (ann, path) = begin(Opening { rotation: 180 })
    (al, bo) = (log_in("al"), sign_up("bo"))
    expect al.get(path).status() == 200 and say(al, path, "member.from", "west").status() == 403
    expect bo.get(path).status() == 404 and say(bo, path, "member.from", "west").status() == 404
    expect say(ann, path, "member.speed", "unsure").status() == 404
    expect say(ann, path, "member.from", "south").text_at("field") == "value"
    expect say(ann, path, "member.from", "front").status() == 400
    expect ann.get(path).int_at("answers.size") == 0
    expect say(ann, path, "member.from", "north").status() == 200
  })
}

test "answers that are sent at the same time are all kept" with scenarios {
  with_server(() => {
    (ann, path) = begin()
    given = side_impact.answers()
    replies =
      simulate(only: [], () => tasks.map_index(3, i => say(ann, path, given[i].0, given[i].1)))
    expect replies.all(reply => reply.status() == 200)
    expect ann.get(path).int_at("answers.size") == 3
  })
}
