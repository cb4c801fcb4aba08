import random
import ./driving { driven_collision }
import ./examples {
  account, answers_of, any_junction, crossroads, fact, pick, random_collision, with_gaps,
}
import ./facts { Fact, Topic, Vehicle }
import ./junction { Place }
import ./movements { Movement }

fn about(vehicle: Vehicle, topic: Topic) -> Question { Question { vehicle, topic } }

fn ask(answers: Answers) -> Question? {
  next_question(fit.fit(crossroads, answers.facts()), answers)
}

test "the questions and their options come from the layout" {
  t_junction = Junction { layout: :t_junction, drives_on: :left }
  expect fit.options(t_junction, about(:member, :from))
    == [:road(:east), :road(:south), :road(:west)]
  expect fit.options(t_junction, about(:member, :lane)) == [:lane(:own_side), :lane(:oncoming_side)]

  roundabout = Junction { layout: :roundabout, drives_on: :left }
  expect not questions(roundabout).has(about(:member, :lane))
  expect not fit.options(roundabout, about(:member, :manoeuvre)).has(:manoeuvre(:moving_left))
}

test "after the main questions, it asks what separates the movements, then about the oncoming side" {
  expect ask(Answers.new()) == about(:member, :from)

  // Two that meet head on can be anywhere along the road, and on either side of it.
  var answers = answers_of(
    account(:member, :south, :going_straight, :front)
      + account(:other, :north, :going_straight, :front)
  )
  expect ask(answers) == about(:member, :place)
  answers.set(about(:member, :place), :said(:place(:before_junction)))
  expect ask(answers) == about(:member, :lane)
  answers.set(about(:member, :lane), :said(:lane(:own_side)))
  for topic in [Topic.lane, :next_lane] {
    expect ask(answers) == about(:other, topic)
    answers.set(about(:other, topic), :unsure)
  }

  expect ask(answers) is none

  fitting = fit.fit(crossroads, answers.facts())
  expect finding(fitting, answers, about(:member, :lane)) == :stated(:lane(:own_side))
  expect finding(fitting, answers, about(:other, :lane)) == :inferred(:lane(:oncoming_side))
}

test "of two that would be inferred on the oncoming side, the member's is asked about first" {
  // With one lane each way, any change of lanes is from or to the oncoming side.
  var answers = answers_of(
    account(:member, :south, :moving_left, :front) + account(:other, :south, :moving_right, :rear)
  )

  var asked = List<Question>()
  while ask(answers) is some(question) {
    asked.push(question)
    answers.set(question, :unsure)
  }

  expect asked.last_items(2) == [about(:member, :lane), about(:other, :next_lane)]
  expect asked.count(question => question.topic is :lane | :next_lane) == 2
}

test "the oncoming side isn't asked about again once it's given for either of a vehicle's lanes" {
  (on_oncoming_side, facing) =
    each((Vehicle.member, Vehicle.other), (Vehicle.other, Vehicle.member))
  given = account(on_oncoming_side, :south, :going_straight, :front)
    + account(facing, :north, :going_straight, :front)
    + [
      fact(facing, :place, :place(:in_junction)),
      fact(on_oncoming_side, each(Topic.lane, :next_lane), :lane(:oncoming_side)),
    ]

  expect ask(answers_of(given)) is none
}

test "one vehicle's oncoming side doesn't spare the question about the other's" {
  given = account(:member, :south, :going_straight, :front)
    + account(:other, :south, :going_straight, :rear)
    + [fact(:member, :place, :place(:in_junction)), fact(:member, :lane, :lane(:oncoming_side))]
  expect ask(answers_of(given)) == about(:other, :lane)
}

test "what an unsure member leaves open is unknown" {
  var answers = Answers.new()
  answers.set(about(:member, :motion), :unsure)
  expect finding(fit.fit(crossroads, []), answers, about(:member, :motion))
    == :unknown([:motion(:forward), :motion(:stopped), :motion(:reversing)])
}

test "a truthful member meets no conflict, and nothing false is inferred" {
  set_time_limit(120s)
  junction = any_junction()
  var rng = random.new(each(1, 2, 3))
  truth = random_collision(junction, edit rng)
  var answers = Answers.new(), fitting = fit.fit(junction, [])
  while next_question(fitting, answers) is some(question) {
    expect questions(junction).has(question)
    value = (truth.first_where(it => it.question == question) else panic("no such fact")).value
    expect fit.options(junction, question).has(value)
    answers.set(question, if rng.below(4) == 0 { :unsure } else { :said(value) })
    fitting = fit.fit(junction, answers.facts())
    expect not fitting.is_empty()
  }

  for Fact { question, value } in truth {
    match finding(fitting, answers, question) {
      :stated(found) | :inferred(found) => expect found == value
      :unknown(possible) => expect possible.has(value) and answers.get(question) == Answer.unsure
    }
  }
}

// Each vehicle's movements, and the places along them where it could have been touched.
fn courses(fitting: Fit) -> Set<(Vehicle, Movement, Place)> {
  Set.of(
    Vehicle.all.flat_map(
      vehicle => fitting.parts(vehicle).map(part => (vehicle, part.movement, part.place))
    )
  )
}

test "each answer to a follow-up rules out a movement or a place, until one of each is left" {
  set_time_limit(120s)
  junction = any_junction()
  var rng = random.new(2)
  for _ in 0..20 {
    var given = driven_collision(junction, edit rng).filter(it => it.question.topic.is_main)
    var fitting = fit.fit(junction, given)
    while next_question(fitting, answers_of(given)) is some(question) {
      answered = fitting.values(question).map(value => given + [Fact { question, value }])
      if fitting.values(question) == [:lane(:oncoming_side)] {
        // This is asked when nothing else is left.
        expect courses(fitting).size == Vehicle.all.size
      } else {
        for more in answered {
          expect 0 < courses(fit.fit(junction, more)).size < courses(fitting).size
        }
      }

      given = pick(edit rng, answered)
      fitting = fit.fit(junction, given)
    }

    expect courses(fitting).size == Vehicle.all.size
  }
}

test "nothing false is inferred about a driven collision, whatever its driver is unsure of" {
  set_time_limit(120s)
  junction = any_junction()
  var rng = random.new(3)
  for _ in 0..20 {
    truth = driven_collision(junction, edit rng)
    answers = answers_of(with_gaps(truth, edit rng, main: 0.9, follow_up: 0.3))
    fitting = fit.fit(junction, answers.facts())
    for Fact { question, value } in truth {
      match finding(fitting, answers, question) {
        :stated(found) | :inferred(found) => expect found == value
        :unknown(possible) => expect possible.has(value) and possible.size > 1
      }
    }
  }
}
