// A tab that the browser has frozen misses what other tabs save.
import json
import test_tabs { css, open_blank_tab, wait }
import ./game { Game }
import ./helpers { FakeSpeaker, each_of, focus_control, go_to, places, saved_game }
import ./samples { game_after, game_retrying }
import ./sound/speaker { Speaker }

with test_tabs, Speaker = FakeSpeaker {}

// Another tab may have moved house and met the family or not, or have played on in this one.
fn saves_after(game: Game) -> List<Game> {
  var played_on = game
  played_on.meet(:gran)
  played_on.begin(:friday, 2)
  [Game(:lindqvist, 1), game_after(:lindqvist, 12), played_on]
}

test "no control saves over a game that its tab hasn't shown, even with a yes" {
  set_time_limit(120s)
  (game, presses) = each_of(places())
  elsewhere = each_of(saves_after(game))
  tab = open_blank_tab()
  var number = 1
  loop {
    go_to(tab, game, presses)
    if not focus_control(tab, number) { break }
    tab.store(:local, "footsteps", json.encode(elsewhere), is_heard: false)
    tab.press("enter")
    wait(600ms)
    if tab.count(css("dialog")) == 1 { tab.click(css("dialog button:last-child")) }
    expect saved_game(tab) == elsewhere
    number += 1
  }

  expect number > 1
}

test "a tab that missed the end of a try can't bring back the old result, or replace the new one" {
  var elsewhere = game_retrying(11)
  if each(true, false) {
    expect elsewhere.answer(:monday, 11, :name(:gran))
  } else {
    elsewhere.give_up(:monday)
  }

  is_listening = each(true, false)
  tab = open_blank_tab()
  go_to(tab, game_retrying(11), ["Mon"])
  if is_listening { tab.click("Carry on from walk 12") }
  wait(600ms)
  tab.store(:local, "footsteps", json.encode(elsewhere), is_heard: false)
  tab.click(if is_listening { "Pip" } else { "Give up this try" })
  expect saved_game(tab) == elsewhere and tab.is_visible("Monday, walk by walk")
}

test "whatever another tab saves, a question about the game before it is gone for good" {
  game = game_after(:okafor, 12)
  tab = open_blank_tab()
  go_to(tab, game, ["Week", "Meet a new family"])
  expect tab.count(css("dialog")) == 1
  tab.store(:local, "footsteps", json.encode(each_of(saves_after(game))))
  expect tab.count(css("dialog")) == 0

  tab.store(:local, "footsteps", json.encode(game))
  tab.click("Week")
  expect tab.count(css("dialog")) == 0 and saved_game(tab) == game
  tab.click("Meet a new family")
  tab.click("Move house")
  expect saved_game(tab).household.family == :lindqvist
}
