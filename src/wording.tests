import ./examples {
  blames, crossroads, fact, lane_convention, reversing_convention, with_names_swapped,
}

test "a road is named by the real compass" {
  site = Site {
    junction: crossroads,
    rotation: 40,
    road_names: Map.of_pairs([(Direction.south, site.RoadName("Mill Lane"))]),
  }

  expect value_id(site, :road(:south)) == "south_west"
  expect sentence(site, :interview, fact(:member, :from, :road(:south)))
    == `Your vehicle came from the road to the south-west ("Mill Lane").`
  expect sentence(site, :statement, fact(:other, :to, :road(:north)))
    == "The other vehicle was bound for the road to the north-east."
}

test "each answer has an id and a sentence of its own" {
  site = Site { junction: crossroads }
  var sentences = List<Text>()
  for question in all_questions {
    expect question_with_id(question_id(question)) == question
    values = question.topic.values()
    expect Set.of(values.map(value => value_id(site, value))).size == values.size
    for value in values {
      sentences.push(sentence(site, :statement, Fact { question, value }))
    }
  }

  expect Set.of(sentences).size == sentences.size
}

test "an answer's sentence says left or right just when its id does" {
  site = Site { junction: crossroads }
  for question in all_questions {
    for value in question.topic.values() {
      words = sentence(site, :statement, Fact { question, value })
      for hand in ["left", "right"] {
        expect words.contains(hand) == value_id(site, value).contains(hand)
      }
    }
  }
}

// The words that carry each id's meaning, where they aren't the id itself.
table meaning(id: Str) -> Str {
  "from"            => " from"
  "to"              => "bound for"
  "lane"            => "start"
  "next_lane"       => "bound for"
  "turning_left"    => "turn to its left"
  "turning_right"   => "turn to its right"
  "turning_back"    => "go back"
  "moving_left"     => "lanes to its left"
  "moving_right"    => "lanes to its right"
  "stopped"         => "standing still"
  "own_side"        => "single lane on its own side"
  "left_lane"       => "left of the two lanes"
  "right_lane"      => "right of the two lanes"
  "before_junction" => "before the junction"
  "in_junction"     => "in the junction"
  "after_junction"  => "after the junction"
  else              => ""
}

fn says(words: Str, id: Str) -> Bool {
  if meaning(id) == "" { words.contains(id.replace("_", " ")) } else { words.contains(meaning(id)) }
}

test "an answer's sentence says what its id does" {
  site = Site { junction: crossroads }
  for question in all_questions {
    for value in question.topic.values() {
      words = sentence(site, :statement, Fact { question, value })
      expect says(words, value_id(site, value))
      expect words.contains("corner") == (value is :zone(zone) and zone.name.contains("_"))
    }
  }
}

test "the questions about roads and lanes say which end of the movement they mean" {
  site = Site { junction: crossroads }
  for question in all_questions.filter(it => it.topic is :from | :to | :lane | :next_lane) {
    answer = sentence(site, :interview, Fact { question, value: question.topic.values()[0] })

    // What follows the question mark speaks of both ends.
    for words in [Text(prompt(question).cut('?').0), subject(question), answer] {
      expect says(words, question.topic.name)
    }
  }
}

test "each question says what it takes for granted" {
  question = each(all_questions)
  conventions: List<(Bool, List<Text>)> = [
    (question.topic is :lane | :next_lane, lane_convention),
    (
      question.topic is :from | :to | :other_side | :manoeuvre,
      reversing_convention
        + ["didn't see it drive in", "unsure where it came from and what it was doing"],
    ),
    (question.topic is :manoeuvre, ["change of lanes counts only if it was still under way"]),
    (
      question.topic is :place,
      ["where the dent was made", "very edge of the junction, say that you're unsure"],
    ),
  ]

  for (bears_on_it, phrases) in conventions {
    for phrase in phrases { expect prompt(question).contains(phrase) == bears_on_it }
  }
}

// Every question and answer about a vehicle in an interview, or every phrase in a statement.
fn all_words(voice: Voice, vehicle: Vehicle) -> List<Text> {
  site = Site { junction: crossroads }
  facts.Topic.all.flat_map(topic => {
    question = Question { vehicle, topic }
    var words = topic.values().map(value => sentence(site, voice, Fact { question, value }))
    words.push(if voice is :interview { prompt(question) } else { subject(question) })
    words
  })
}

test "both vehicles get the same words, and none of them blames" {
  (voice, name) = each((Voice.interview, "your vehicle"), (Voice.statement, "the member's vehicle"))
  (member, other) = (all_words(voice, :member), all_words(voice, :other))
  expect member.map(it => with_names_swapped(it, name)) == other.map(it => it.lower_ascii())
  for words in member {
    expect words.lower_ascii().contains(name) and not blames(words)
  }
}
