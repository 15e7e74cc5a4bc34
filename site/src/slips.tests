import json
import test_tabs { BrowserTab, css }
import ./evening { Evening }
import ./game { Game }
import ./helpers { FakeSpeaker, meet_everyone, open_with, play, saved_game }
import ./household { Member }
import ./samples { first_release_save, known_game, known_game_with, old_mix_save }
import ./setting { Setting }
import ./sound/speaker { Speaker }
import ./visit { Answer, Visit, Walker }

with test_tabs, Speaker = FakeSpeaker {}

// The counts are for pace, unevenness, heel to toe and scuff.
fn expect_slips(tab: BrowserTab, sentence: Str, counts: [Int], lesson: Str = "") {
  expect tab.texts(css(".verdict + .slips > :first-child")) == [sentence]
  labels = ["Pace", "Unevenness", "Heel to toe", "Scuff"]
  expect tab.texts(css(".slips li")) == List.filled_by(counts.size, i => "{labels[i]} {counts[i]}")
  expect tab.texts(css(".slips button")) == if lesson == "" { [] } else { ["Practice {lesson}"] }
}

test "a dog who hears only pace has learned the rhythm, and is told what she missed" {
  set_time_limit(120s)
  tab = meet_everyone()
  home = saved_game(tab).household
  play(tab, :tuesday, visit => {
    pace = visit.walker.gait(home).pace
    :name(Member.all.first_where(it => home.gait_of(it).pace == pace) else panic("it's nobody's"))
  })

  for screen in ["Tue", "Week"] {
    tab.click(screen)
    expect tab.is_visible("You learned the rhythm.")
    expect_slips(tab, "4 strangers got past you.", [0, 4, 4, 4], "unevenness")
  }
}

test "with all twelve right, no stranger got past" {
  set_time_limit(120s)
  tab = meet_everyone()
  play(tab, :tuesday, visit => visit.right_answer())
  expect_slips(tab, "No stranger got past you.", [])
}

// The first two strangers get these answers, and the other two are barked at. So is Pip, and Nana
// Bea is taken for Otis.
fn after_thursday(first: Answer, second: Answer) -> Game {
  strangers = [
    Gait { pace: 610, unevenness: 40, roll: 85, scuff: 195 },
    Gait { pace: 555, unevenness: 0, roll: 125, scuff: 130 },
    Gait { pace: 830, unevenness: 20, roll: 165, scuff: 195 },
    Gait { pace: 500, unevenness: 120, roll: 105, scuff: 0 },
  ]
  family = [Member.child, :gran, :mother, :father, :child, :gran, :mother, :father]
  walkers = strangers.map(gait => Walker.stranger(gait)) + family.map(it => Walker.member(it))
  visits = walkers.map(walker => Visit { walker, setting: Setting { shoes: :clogs } })
  var game = known_game_with(:thursday, visits, [])

  var answers: List<Answer> = [first, second, :bark, :bark, :bark, :name(:father)]
  for member in family[2..] { answers.push(:name(member)) }
  for position, answer in answers { expect game.answer(:thursday, position, answer) }
  game
}

test "a stranger is compared with the member who was named, and other mistakes count nothing" {
  (second, sentence, counts, lesson) = each(
    (Answer.name(:mother), "2 strangers got past you.", [0, 1, 1, 2], "scuff"),
    (Answer.name(:father), "2 strangers got past you.", [1, 0, 0, 1], "pace"),
    (Answer.bark, "1 stranger got past you.", [0, 0, 0, 1], "scuff"),
  )
  tab = open_with(after_thursday(:name(:mother), second))
  tab.click(each("Thu", "Week"))
  expect_slips(tab, sentence, counts, lesson)
}

test "the button under the slips opens its lesson, but not on a double click's second half" {
  game = after_thursday(:name(:mother), :name(:mother))
  tab = open_with(game)
  tab.click(each("Thu", "Week"))
  tab.fire_event("Practice scuff", "click", detail: "2")
  expect tab.count(css(".verdict")) == 1
  tab.click("Practice scuff")
  expect tab.texts(css(".panel hgroup > *")) == ["Scuff lesson", "Round 1 of 10: Easy"]
  expect tab.texts(css("[role=tab][aria-selected=true]")) == ["Practice"]
  expect not Speaker.heard.is_empty() and saved_game(tab) == game
}

test "Week adds up the finished results, and leaves out a new try and an unfinished evening" {
  var game = after_thursday(:name(:mother), :name(:mother))
  for evening in [Evening.thursday, :friday] {
    game.begin(evening, 1)
    for position in 0..11 { expect game.answer(evening, position, :name(:gran)) }
  }

  tab = open_with(game)
  tab.click("Week")
  expect_slips(tab, "2 strangers got past you.", [0, 1, 1, 2], "scuff")

  // Each of Monday's strangers has one trait of each member's, and is named for their scuff.
  game.begin(:monday, 1)
  for position, visit in copy game.block(:monday)?.visits else [] {
    scuff = visit.walker.gait(game.household).scuff
    named = Member.all.first_where(it => game.household.gait_of(it).scuff == scuff)
    expect game.answer(:monday, position, :name(named else panic("it's nobody's")))
  }

  tab.store(:local, "footsteps", json.encode(game))
  expect_slips(tab, "6 strangers got past you.", [4, 5, 5, 2], "unevenness")
}

test "an older save's result counts, and its unfinished evening doesn't" {
  tab = open_with(known_game())
  tab.store(:local, "footsteps", first_release_save)
  tab.click("Week")
  expect tab.count(css(".slips")) == 0
  tab.store(:local, "footsteps", old_mix_save)
  expect_slips(tab, "No stranger got past you.", [])
}
