import ./gait { Gait }
import ./link
import ./report { Score }
import ./samples {
  first_release_save, game_after, game_retrying, known_game_with, lesson_taken, old_mix_save,
}
import ./setting { Setting }
import ./visit { Visit }

fn game_under_way() -> Game {
  var game = Game(:moreno, 7)
  for member in Member.all { game.meet(member) }
  game.begin(:monday, 1)
  expect game.answer(:monday, 0, :bark)
  game
}

test "no evening begins until the whole family has been met" {
  var game = Game(:okafor, 1)
  for member in [Member.gran, :gran, :mother, :father] { game.meet(member) }
  game.begin(:monday, 1)
  expect game.block(:monday) is none and not game.answer(:monday, 0, :bark)
  game.meet(:child)
  game.begin(:monday, 1)
  expect game.answer(:monday, 0, :bark)
}

test "the seed 7 always deals the same Okafors, and the same strangers on their Wednesday" {
  var game = Game(:okafor, 7)
  expect link.write(game.household) == "okafor-830000085195-610040125130-500080165065-720120045000"
  for member in Member.all { game.meet(member) }
  game.begin(:wednesday, 7)

  var strangers = List<Text>()
  for position, visit in game.block(:wednesday)?.visits else [] {
    :stranger(Gait { pace, unevenness, roll, scuff }) = visit.walker else continue
    strangers.push("{position + 1}: {pace}, {unevenness}, {roll}, {scuff}. {visit.setting.look()}")
  }

  expect strangers == [
    "2: 830, 0, 155, 8. Heels on stone",
    "7: 610, 118, 85, 195. Wellies on stone",
    "9: 555, 120, 45, 108. Slippers on carpet",
    "12: 720, 56, 140, 0. Slippers on stone",
  ]
}

type Night = Evening where it is :monday | :friday
type Run = Int where 1 <= it <= 13
type Step = begin(Night) | answer(Night, Answer, Run) | give_up(Night) | reload
data Try { visits: List<Visit>, answers: List<Answer> = [] }

fn as_try(block: Block) -> Try { Try { visits: block.visits, answers: block.answers } }

test "a game agrees with a plain list of results and of tries under way" (steps: List<Step>) {
  var game = Game(:okafor, 1), results = Map<Evening, Try>(), under_way = Map<Evening, Try>()
  for member in Member.all { game.meet(member) }
  for seed, step in [Step.begin(:monday), :answer(:monday, :bark, 12), :begin(:monday)] + steps {
    match step {
      :begin(evening) => {
        game.begin(evening, u64(seed))
        under_way[evening] = Try { visits: game.block(evening)?.visits else panic("it has begun") }
      }
      :answer(evening, given, times) => for _ in 0..times {
        position = under_way.get(evening)?.answers.size else 12
        expect game.answer(evening, position, given) == under_way.has(evening)
        var going = under_way.swap_remove(evening) else continue
        going.answers.push(given)
        if position == 11 { results[evening] = going } else { under_way[evening] = going }
      }
      :give_up(evening) => {
        game.give_up(evening)
        if results.has(evening) { _ = under_way.swap_remove(evening) }
      }
      :reload => game = json.try_decode<Game>(json.encode(game)) else panic("it can't be read")
    }

    for evening in Evening.all {
      expect game.finished_block(evening).map(as_try) == results.get(evening)
      expect game.block(evening).map(as_try)
        == if under_way.has(evening) { under_way.get(evening) } else { results.get(evening) }
      expect game.is_retrying(evening) == (under_way.has(evening) and results.has(evening))
    }
  }
}

test "a saved game reads back the same" {
  expect json.try_decode<Game>(json.encode(game_under_way())) == game_under_way()
  expect json.try_decode<Game>(json.encode(game_retrying(3))) == game_retrying(3)
}

test "a lesson's score becomes its trait's latest, and its best if it's higher" {
  var game = game_retrying(3)
  lessons: List<(List<Int>, Mark, Mark)> = [([5], 3, 3), ([], 6, 6), ([2, 6], 0, 6)]
  for (wrong, latest, best) in lessons {
    game.record(lesson_taken(game, :scuff, wrong))
    expect Trait.all.map(quality => game.marks.get(quality))
      == [none, none, none, some(Marks { latest, best })]
  }

  expect Game { ..game, marks: Map() } == game_retrying(3)
  expect json.try_decode<Game>(json.encode(game)) == game
}

test "an unfinished lesson has no score, and nor does one about another family" {
  var game = game_under_way()
  game.record(Lesson(game.household, :pace, 1))
  game.record(lesson_taken(game_after(:tanaka, 0), :pace, []))
  expect game == game_under_way()
}

test "a saved score that no lesson could give isn't read" {
  var game = game_under_way()
  game.record(lesson_taken(game, :pace, []))
  saved = json.encode(game).replace(`"best":6`, each(`"best":7`, `"best":5`))
  expect json.try_decode<Game>(saved) is none
}

fn as_saved(gait: Gait) -> Text {
  Text(
    json.fill(
      `{"pace":?,"unevenness":?,"roll":?,"scuff":?}`,
      gait.pace,
      gait.unevenness,
      gait.roll,
      gait.scuff,
    )
  )
}

test "a saved game that breaks a rule isn't read" {
  game = game_under_way()
  visits = (game.block(:monday) else panic("Monday has begun")).visits
  visit = visits.first_where(it => it.is_stranger()) else panic("there are four")
  stranger = as_saved(visit.walker.gait(game.household))
  saved = json.encode(game)

  // One stranger is given Abuela's walk, and then is swapped for Abuela herself.
  same_walk = saved.replace(stranger, as_saved(game.household.gait_of(:gran)))
  expect json.try_decode<Game>(same_walk) is none
  too_few = saved.replace("\"stranger\":{stranger}", `"member":"gran"`)
  expect json.try_decode<Game>(too_few) is none
}

// Its Monday strangers are closer to the family than any that are drawn now.
test "a game that the first release saved can be played on" {
  var game = json.try_decode<Game>(first_release_save) else panic("it can't be read")
  expect game.household.gait_of(:gran) == Gait { pace: 830, unevenness: 0, roll: 85, scuff: 195 }
  expect game.has_met_everyone() and game.answer(:monday, 2, :name(:gran))
  expect game.block(:monday)?.attempts().map(attempt => attempt.is_right()) == [false, false, true]
}

// The shoes used to mislead on five of Monday's walks, and on all of Friday's.
test "finished and unfinished evenings keep the mix of shoes that they were saved with" {
  var game = json.try_decode<Game>(old_mix_save) else panic("it can't be read")
  expect report.score(game.finished_attempts()) == Score { right: 12, total: 12 }
  expect report.weigh(game.finished_attempts()).total() == 5
  for position in 1..12 { expect game.answer(:friday, position, :bark) }
  expect report.weigh(game.finished_attempts()).total() == 5 + 12
}

// The stranger walks as much like Otis as like Ada, and so is no longer dealt in boots.
test "a saved stranger keeps the shoes of a member who ties for nearest, and the verdict stays" {
  setting = Setting { shoes: :boots }
  tied = Visit {
    walker: :stranger(Gait { pace: 500, unevenness: 0, roll: 165, scuff: 65 }),
    setting,
  }

  visits = List.filled(4, tied) + List.filled(8, Visit { walker: :member(:father), setting })
  game = known_game_with(:monday, visits, List.filled(12, Answer.name(:father)))
  attempts = game.finished_attempts()
  expect attempts[0].visit == tied
  expect report.score(attempts) == Score { right: 8, total: 12 }
  expect report.weigh(attempts).verdict() == :shoes
}

test "an older save has no lesson scores" {
  game =
    json.try_decode<Game>(each(first_release_save, old_mix_save)) else panic("it can't be read")
  expect game.marks.is_empty()
}
