// The families, games and saved texts that tests start from.
import json { Json }
import ./evening { Evening }
import ./gait { Gait, Trait }
import ./game { Game }
import ./household { Family, Household, Member }
import ./lesson { Lesson }
import ./visit { Answer, Visit }

// The known Okafors always walk like this, so a test can work out its answers by hand. Their link
// is written out apart from their walks, since link.tests checks one against the other.
pub const known_link = "okafor-830080165195-610040085065-720000125130-500120045000"

pub const known_gaits = [
  Gait { pace: 830, unevenness: 80, roll: 165, scuff: 195 },
  Gait { pace: 610, unevenness: 40, roll: 85, scuff: 65 },
  Gait { pace: 720, unevenness: 0, roll: 125, scuff: 130 },
  Gait { pace: 500, unevenness: 120, roll: 45, scuff: 0 },
]

pub fn known_household() -> Household {
  Household.of_gaits(:okafor, known_gaits) else panic("everyone has notches of their own")
}

// The known Okafors have been met, and nothing has been played.
pub fn known_game() -> Game {
  var game = Game.living_with(known_household())
  for member in Member.all { game.meet(member) }
  game
}

data SavedBlock {
  household: Household,
  evening: Evening,
  visits: List<Visit>,
  answers: List<Answer>,
}

SavedBlock is Json

// The known game, with an evening that's written by hand. It's read as a save, since that's the
// only way for walks to get into a game without being dealt.
pub fn known_game_with(evening: Evening, visits: [Visit], answers: [Answer]) -> Game {
  block = SavedBlock { household: known_household(), evening, visits, answers }
  saved = json.fill(
    `{"household":?,"met":["gran","mother","father","child"],"blocks":[[?,?]]}`,
    block.household,
    evening.name,
    block,
  )
  json.try_decode<Game>(saved) else panic("the game can't be read")
}

// The known game, with every evening played without a mistake.
pub fn whole_week() -> Game {
  var game = known_game()
  for evening in Evening.all {
    game.begin(evening, 1)
    for position, visit in copy game.block(evening)?.visits else [] {
      expect game.answer(evening, position, visit.right_answer())
    }
  }

  game
}

// A game in which everyone has been met, and the dog has barked at Monday's first few walks.
pub fn game_after(family: Family, barks: Int) -> Game {
  var game = Game(family, u64(Int(family)))
  for member in Member.all { game.meet(member) }
  game.begin(:monday, 1)
  for position in 0..barks { expect game.answer(:monday, position, :bark) }
  game
}

// A game in which Monday has been finished, and the dog has barked at the first few walks of a new
// try.
pub fn game_retrying(barks: Int) -> Game {
  var game = game_after(:okafor, 12)
  game.begin(:monday, 2)
  for position in 0..barks { expect game.answer(:monday, position, :bark) }
  game
}

// A whole lesson, in which the rounds with these numbers, counting from 1, were answered wrongly.
pub fn lesson_taken(game: Game, quality: Trait, wrong: [Int], seed: u64 = 1) -> Lesson {
  var lesson = Lesson(game.household, quality, seed)
  while lesson.waiting?.answer is some(right) {
    lesson.answer(if wrong.has(lesson.turns.size + 1) { right.other() } else { right })
  }

  lesson
}

// The first release saved this, two walks into Monday with the Morenos.
pub const first_release_save: Str = embed "first_release_save.json"

// This has an earlier mix of shoes. Monday is finished with all twelve right, and Friday has one
// answer.
pub const old_mix_save: Str = embed "old_mix_save.json"

pub const damaged_save = `{"household":`

// This takes the most room. The Tanakas have the longest name, and Friday has the longest entries,
// since its walkers carry bags.
pub fn game_with_friday() -> Game {
  var game = game_after(:tanaka, 0)
  game.begin(:friday, 1)
  for position, visit in copy game.block(:friday)?.visits else [] {
    given = if position % 2 == 0 { visit.right_answer() } else { :name(:gran) }
    expect game.answer(:friday, position, given)
  }

  game
}
