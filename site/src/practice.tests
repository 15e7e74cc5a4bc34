// Saving a lesson's score, and keeping it apart from the evenings.
import json
import test_tabs { BrowserTab, css, open_tab, wait }
import ./game { Game, Marks }
import ./helpers {
  FakeSpeaker, answer_round, begin_lesson, members_place, open_with, play, play_rounds, saved_game,
}
import ./samples { damaged_save, game_after, known_game, lesson_taken }
import ./sound/speaker { Speaker }

with test_tabs, Speaker = FakeSpeaker {}

const no_score = "No score yet"

// What Practice shows for pace, unevenness, heel to toe and scuff.
fn marks(tab: BrowserTab) -> List<Text> {
  tab.click("Practice")
  tab.texts(css(".marks"))
}

test "a lesson's tenth answer saves the score, and a trait is passed by its best" {
  set_time_limit(120s)
  tab = open_with(known_game())
  begin_lesson(tab, "scuff")
  play_rounds(tab, 10)
  wait(1s)
  tab.click("All lessons")
  expect marks(tab) == [no_score, no_score, no_score, "Latest 6, best 6 Passed"]

  begin_lesson(tab, "scuff")
  play_rounds(tab, 9, wrong: [2, 6])
  answer_round(tab, true)
  tab.reload()
  expect marks(tab) == [no_score, no_score, no_score, "Latest 0, best 6 Passed"]
}

test "a best of three is a pass, and a best of two isn't" {
  var game = known_game()
  game.record(lesson_taken(game, :unevenness, [5]))
  game.record(lesson_taken(game, :roll, [5, 10]))
  expect marks(open_with(game))
    == [no_score, "Latest 3, best 3 Passed", "Latest 2, best 2", no_score]
}

test "nine rounds leave no score, and the lesson begins again" {
  set_time_limit(120s)
  tab = open_with(known_game())
  begin_lesson(tab, "pace")
  play_rounds(tab, 9)
  if each(true, false) { tab.reload() } else { tab.click("Week") }
  expect marks(tab)[0] == no_score and saved_game(tab) == known_game()
  tab.click("Practice pace")
  expect tab.is_visible("Round 1 of 10: Easy")
}

test "an evening, and a new try at it, leave the scores alone" {
  set_time_limit(120s)
  var game = known_game()
  game.record(lesson_taken(game, :pace, [5]))
  tab = open_with(game)
  play(tab, :monday, _ => :bark)
  wait(1s)
  for name in ["Try it again", "Family", "Mon", "Give up this try"] { tab.click(name) }
  expect marks(tab) == ["Latest 3, best 3 Passed", no_score, no_score, no_score]
}

fn at_the_tenth_round(game: Game) -> BrowserTab {
  tab = open_with(game)
  begin_lesson(tab, "pace")
  play_rounds(tab, 9)
  tab
}

test "a lesson's score is added to whatever another tab has saved, heard of or not" {
  set_time_limit(120s)
  var elsewhere = game_after(:okafor, 1)
  tab = at_the_tenth_round(elsewhere)
  expect elsewhere.answer(:monday, 1, :name(:child))
  elsewhere.record(lesson_taken(elsewhere, :scuff, [5]))
  tab.store(:local, "footsteps", json.encode(elsewhere), is_heard: each(true, false))
  answer_round(tab, true)

  elsewhere.record(lesson_taken(elsewhere, :pace, []))
  expect saved_game(tab) == elsewhere and saved_game(tab).block(:monday)?.answers.size == 2
  wait(1s)
  tab.click("See your score")
  expect tab.is_visible("You scored 6 of 6.")
}

test "a lesson ends with no score if another tab has moved house, heard of or not" {
  set_time_limit(120s)
  tab = at_the_tenth_round(game_after(:okafor, 1))
  elsewhere = each(Game(:lindqvist, 1), game_after(:lindqvist, 1))
  is_heard = each(true, false)
  wait(1s)
  tab.store(:local, "footsteps", json.encode(elsewhere), is_heard: is_heard)
  if not is_heard { tab.click("The first") }
  wait(20s)
  expect saved_game(tab) == elsewhere and Speaker.heard.is_empty()
  expect tab.is_visible(
    if elsewhere.has_met_everyone() { "Practice one thing" } else { "Meet the Lindqvists" }
  )
}

test "two tabs that take the same lesson at once keep the better score and the later one" {
  set_time_limit(120s)
  first = at_the_tenth_round(known_game())
  second = open_tab("/")
  second.set_frame_rate(4)
  begin_lesson(second, "pace")
  play_rounds(second, 9, wrong: [5])
  first.click("Replay first")
  answer_round(first, true)
  answer_round(second, true)
  expect saved_game(first).marks.get(:pace) == Marks { latest: 3, best: 6 }
}

test "a lesson ends as usual when nothing more can be saved" {
  set_time_limit(120s)
  tab = at_the_tenth_round(known_game())
  tab.set_storage_full(true)
  play_rounds(tab, 1)
  expect tab.is_visible("You scored 6 of 6.")
}

test "a lesson that repeats its last score saves the game again, over a save that's been damaged" {
  set_time_limit(120s)
  var game = known_game()
  game.record(lesson_taken(game, :pace, []))
  tab = at_the_tenth_round(game)
  right = members_place(tab)
  wait(500ms)
  tab.store(:local, "footsteps", damaged_save)
  tab.click("The {right.name}")
  expect saved_game(tab) == game and tab.stored(:local, "footsteps.unread") == damaged_save
}
