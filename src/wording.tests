import ./examples { crossroads, fact }

test "a road is named by the real compass" {
  site = Site {
    junction: crossroads,
    rotation: 40,
    road_names: Map.of_pairs([(Direction.south, site.RoadName("Mill Lane"))]),
  }

  expect value_id(site, :road(:south)) == "south_west"
  expect sentence(site, :interview, fact(:member, :from, :road(:south)))
    == `Your vehicle came from the road to the south-west ("Mill Lane").`
  expect sentence(site, :statement, fact(:other, :to, :road(:north)))
    == "The other vehicle was bound for the road to the north-east."
}

test "each answer has an id and a sentence of its own" {
  site = Site { junction: crossroads }
  var sentences = List<Text>()
  for question in all_questions {
    expect question_with_id(question_id(question)) == question
    values = question.topic.values()
    expect Set.of(values.map(value => value_id(site, value))).size == values.size
    for value in values {
      sentences.push(sentence(site, :statement, Fact { question, value }))
    }
  }

  expect Set.of(sentences).size == sentences.size
}

test "an answer's sentence says left or right just when its id does" {
  site = Site { junction: crossroads }
  for question in all_questions {
    for value in question.topic.values() {
      words = sentence(site, :statement, Fact { question, value })
      for hand in ["left", "right"] {
        expect words.contains(hand) == value_id(site, value).contains(hand)
      }
    }
  }
}

test "both vehicles get the same words, and none of them blames" {
  site = Site { junction: crossroads }
  blaming = [
    "fault", "blame", "liab", "fail", "wrong", "should", "caus", "hit", "struck", "priority",
    "careless", "into",
  ]
  for topic in facts.Topic.all {
    for value in topic.values() {
      (member, other) = (
        sentence(site, :statement, fact(:member, topic, value)).lower_ascii(),
        sentence(site, :statement, fact(:other, topic, value)).lower_ascii(),
      )

      expect member.replace("member's", "A").replace("other", "B")
        == other.replace("other", "A").replace("member's", "B")
      expect not blaming.any(word => member.contains(word))
    }
  }
}
