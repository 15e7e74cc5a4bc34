// Two tabs on one game. A tab that the browser has frozen is stale: it misses what the others save.
// What that means for a link is in sharing.tests, and for a lesson's score in practice.tests.
import json
import test_tabs { css, open_blank_tab, open_tab, wait }
import ./game { Game }
import ./helpers {
  FakeSpeaker, begin, each_of, focus_control, give, go_on, go_to, meet_everyone, places, saved_game,
}
import ./samples { game_after, game_retrying }
import ./sound/speaker { Speaker }
import ./visit { Answer }

with test_tabs, Speaker = FakeSpeaker {}

// Another tab may have moved house and met the family or not, or have played on in this one.
fn saves_after(game: Game) -> List<Game> {
  var played_on = game
  played_on.meet(:gran)
  played_on.begin(:friday, 2)
  [Game(:lindqvist, 1), game_after(:lindqvist, 12), played_on]
}

test "no control saves over a game that its tab hasn't shown, even with a yes" {
  set_time_limit(120s)
  (game, presses) = each_of(places())
  elsewhere = each_of(saves_after(game))
  tab = open_blank_tab()
  var number = 1
  loop {
    go_to(tab, game, presses)
    if not focus_control(tab, number) { break }
    tab.store(:local, "footsteps", json.encode(elsewhere), is_heard: false)
    tab.press("enter")
    wait(600ms)
    if tab.count(css("dialog")) == 1 { tab.click(css("dialog button:last-child")) }
    expect saved_game(tab) == elsewhere
    number += 1
  }

  expect number > 1
}

test "a tab that missed the end of a try can't bring back the old result, or replace the new one" {
  var elsewhere = game_retrying(11)
  if each(true, false) {
    expect elsewhere.answer(:monday, 11, :name(:gran))
  } else {
    elsewhere.give_up(:monday)
  }

  is_listening = each(true, false)
  tab = open_blank_tab()
  go_to(tab, game_retrying(11), ["Mon"])
  if is_listening { tab.click("Carry on from walk 12") }
  wait(600ms)
  tab.store(:local, "footsteps", json.encode(elsewhere), is_heard: false)
  tab.click(if is_listening { "Pip" } else { "Give up this try" })
  expect saved_game(tab) == elsewhere and tab.is_visible("Monday, walk by walk")
}

test "whatever another tab saves, a question about the game before it is gone for good" {
  game = game_after(:okafor, 12)
  tab = open_blank_tab()
  go_to(tab, game, ["Week", "Meet a new family"])
  expect tab.count(css("dialog")) == 1
  tab.store(:local, "footsteps", json.encode(each_of(saves_after(game))))
  expect tab.count(css("dialog")) == 0

  tab.store(:local, "footsteps", json.encode(game))
  tab.click("Week")
  expect tab.count(css("dialog")) == 0 and saved_game(tab) == game
  tab.click("Meet a new family")
  tab.click("Move house")
  expect saved_game(tab).household.family == :lindqvist
}

test "two tabs on the same walk give it only one answer" {
  first = meet_everyone()
  _ = begin(first, :monday)
  give(first, :bark)
  go_on(first)
  second = open_tab("/")
  second.click("Mon")
  second.click("Carry on from walk 2")
  give(second, :name(:child))
  expect first.is_visible("Carry on from walk 3") and not first.is_visible("Pip")
  expect saved_game(first).block(:monday)?.answers == [Answer.bark, :name(:child)]
}

test "a tab that missed a new draw doesn't answer a walk that it never played" {
  tab = meet_everyone()
  _ = begin(tab, :monday)
  var elsewhere = saved_game(tab)
  elsewhere.begin(:monday, 1)
  tab.store(:local, "footsteps", json.encode(elsewhere), is_heard: false)
  give(tab, :bark)
  expect saved_game(tab) == elsewhere and tab.is_visible("Prick up your ears")
}

test "a tab that missed some answers doesn't wipe them by starting the evening" {
  tab = meet_everyone()
  tab.click("Mon")
  var elsewhere = saved_game(tab)
  elsewhere.begin(:monday, 1)
  expect elsewhere.answer(:monday, 0, :bark)
  tab.store(:local, "footsteps", json.encode(elsewhere), is_heard: false)
  tab.click("Prick up your ears")
  expect saved_game(tab) == elsewhere and tab.is_visible("Carry on from walk 2")
}

test "a tab that missed a move doesn't forget the new family's week by moving again" {
  tab = meet_everyone()
  tab.click("Week")
  elsewhere = game_after(:lindqvist, 12)
  tab.store(:local, "footsteps", json.encode(elsewhere), is_heard: false)
  tab.click("Meet a new family")
  expect tab.is_visible("Go to live with the Lindqvists?")
  tab.click("Move house")
  expect saved_game(tab).finished_attempts().size == 12 and saved_game(tab) == elsewhere
  expect tab.is_visible("Your week with the Lindqvists")
}

test "a question about one family isn't left waiting for the next" {
  tab = meet_everyone()
  tab.click("Week")
  tab.click("Meet a new family")
  expect tab.is_visible("Go to live with the Lindqvists?")

  other = open_tab("/")
  for name in ["Week", "Meet a new family", "Move house"] { other.click(name) }
  for name in ["Mormor", "Freja", "Nils", "Bo"] { tab.click("Listen to {name}") }
  tab.click("Week")
  expect not tab.is_visible("Go to live with the Lindqvists?")
  tab.click("Meet a new family")
  expect tab.is_visible("Go to live with the Morenos?")
}
