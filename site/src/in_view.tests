// What's in view on a phone after a press.
import json
import test_tabs { BrowserTab, becomes_true, css, wait }
import ./evening { Evening }
import ./game { Game }
import ./helpers {
  FakeSpeaker, begin, focus_control, give, go_on, go_to, open_with, places, play_rounds,
}
import ./household { Family }
import ./samples { game_after, known_game, whole_week }
import ./sound/speaker { Speaker }

with test_tabs, Speaker = FakeSpeaker {}

data Phone { width: Int, height: Int }

const tall = Phone { width: 390, height: 664 }
const narrow = Phone { width: 320, height: 640 }
const sideways = Phone { width: 844, height: 340 }

fn Phone.open(self, game: Game, shows_sound: Bool) -> BrowserTab {
  tab = open_with(game)
  tab.resize(@width, @height)
  tab.set_frame_rate(1)
  tab.store(:local, "shows-sound", "{shows_sound}")
  tab
}

// Every match is whole in the window, and below the stairs.
fn Phone.expect_in_view(self, tab: BrowserTab, target: Str) {
  scene = tab.bounding_box(css(".scene"))
  for box in tab.bounding_boxes(target) {
    expect box.y >= max(0.0, scene.y + scene.height) and box.y + box.height <= F64(@height)
  }
}

test "after each of an evening's answers, who it was and the explanation are in view" {
  set_time_limit(120s)
  phone = each(tall, narrow)
  tab = phone.open(known_game(), each(false, true))
  for visit in begin(tab, :tuesday) {
    give(tab, if visit.is_stranger() { :name(:mother) } else { visit.right_answer() })
    phone.expect_in_view(tab, css(".outcome :is(h3, p)"))
    go_on(tab)
  }
}

test "so they are after each of a lesson's, right or wrong, by the buttons or the keys" {
  set_time_limit(120s)
  phone = each(tall, narrow)
  tab = phone.open(known_game(), each(false, true))
  for name in ["Practice", "Practice pace"] { tab.click(name) }
  var seen = Set<(Bool, Bool)>()
  for round in 0..10 {
    by_key = round % 2 == 1
    wait(500ms)
    if by_key { tab.press("1") } else { tab.click("The first") }
    wait(500ms)
    phone.expect_in_view(tab, css(".outcome :is(h3, p)"))
    seen.add((by_key, tab.count(css(".outcome .right")) == 1))
    if by_key { tab.press("n") } else { go_on(tab) }
  }

  expect seen.size == 4
}

// On its side, a phone has room only for the drawing.
fn Phone.expect_playable_by_eye(self, tab: BrowserTab) {
  @expect_in_view(tab, css(".trace"))
  if self != sideways { @expect_in_view(tab, css(".answer, .choice")) }
}

test "each of an evening's walks begins with its drawing and the answers in view" {
  set_time_limit(120s)
  phone = each(tall, narrow, sideways)
  tab = phone.open(known_game(), true)
  for visit in begin(tab, :tuesday) {
    phone.expect_playable_by_eye(tab)
    give(tab, if visit.is_stranger() { :name(:mother) } else { visit.right_answer() })
    go_on(tab)
  }
}

test "so does each round of a lesson" {
  set_time_limit(120s)
  phone = each(tall, narrow, sideways)
  tab = phone.open(known_game(), true)
  for name in ["Practice", "Practice pace"] { tab.click(name) }
  for _ in 0..10 {
    phone.expect_playable_by_eye(tab)
    play_rounds(tab, 1)
  }
}

// Nothing is pressed here. With the sound hidden, the player may be on her way down to the switch.
test "a round's second walk brings its drawing back, and otherwise leaves the page still" {
  set_time_limit(120s)
  phone = each(narrow, sideways)
  shows_sound = each(true, false)
  tab = phone.open(known_game(), shows_sound)
  for name in ["Practice", "Practice pace"] { tab.click(name) }
  tab.scroll_by(css(".scene"), 0.0, 5000.0)
  heading = tab.bounding_box(css("h2"))
  expect becomes_true(20s, () => tab.is_visible("The second walk is playing…"))
  if shows_sound {
    phone.expect_playable_by_eye(tab)
  } else {
    expect tab.bounding_box(css("h2")) == heading
  }
}

// The tenth walk has a longer question, the Tanakas have the longest name, and a browser that has
// no sound adds a warning.
test "there's room to play every evening by eye" with Speaker = FakeSpeaker { is_broken: true } {
  set_time_limit(120s)
  phone = each(tall, narrow)
  var game = game_after(each(Family.okafor, Family.tanaka), 0)
  for evening in Evening.all {
    game.begin(evening, 1)
    for position in 0..9 { expect game.answer(evening, position, :bark) }
  }

  tab = phone.open(game, true)
  for evening in Evening.all {
    for name in [evening.day.first_bytes(3), "Carry on from walk 10"] { tab.click(name) }
    expect tab.has_text(css(".strip"), "This browser can't play sound.")
    phone.expect_playable_by_eye(tab)
  }
}

test "the warning that there's no sound is in view when it first appears"
    with Speaker = FakeSpeaker { is_broken: true } {
  set_time_limit(120s)
  phone = each(tall, narrow)
  tab = phone.open(known_game(), false)
  tab.click("Bottles")
  phone.expect_in_view(tab, css(".strip .alert"))
}

// The first half scrolls the page, which can put an answer where the replay was.
test "a double click on a replay doesn't answer" {
  set_time_limit(120s)
  tab = narrow.open(known_game(), true)
  for name in ["Practice", "Practice pace"] { tab.click(name) }
  wait(1s)
  tab.scroll_by(css(".scene"), 0.0, 5000.0)
  replay = tab.bounding_box("Replay first")
  tab.double_click("Replay first")
  expect tab.bounding_boxes(css(".choice"))[0].overlaps(replay) and tab.count(css(".outcome")) == 0
}

test "going on to an evening opens it with its day and title in view" {
  set_time_limit(120s)
  phone = each(tall, narrow)
  var game = game_after(:okafor, 12)
  game.begin(:tuesday, 1)
  tab = phone.open(game, false)
  tab.click("On to Tuesday evening")
  phone.expect_in_view(tab, css("hgroup", showing: "The great shoe muddle"))

  for position in 0..12 { expect game.answer(:tuesday, position, :bark) }
  tab.store(:local, "footsteps", json.encode(game))
  tab.click("On to Wednesday")
  phone.expect_in_view(tab, css("hgroup", showing: "The builders are in"))
}

test "moving house opens with the new family's name in view" {
  set_time_limit(120s)
  phone = each(tall, narrow)
  tab = phone.open(whole_week(), false)
  for name in ["Week", "Meet a new family", "Move house"] { tab.click(name) }
  phone.expect_in_view(tab, css("h2", text: "Meet the Lindqvists"))
}

fn headings(tab: BrowserTab) -> List<Text> { tab.texts(css(".panel :is(h2, h3)")) }

// The key is pressed at the foot of the page, where the stairs hide the most.
test "whichever control is pressed, what it brings up is in view" {
  set_time_limit(120s)
  (game, presses) = places()[each(0..12)]
  (phone, shows_sound) = each((tall, true), (narrow, false), (sideways, true))
  tab = phone.open(game, shows_sound)
  go_to(tab, game, presses)

  // The first stop is the tab's panel itself, which isn't a control.
  var number = 2
  expect focus_control(tab, number)
  while tab.count(css("main :focus")) == 1 {
    before = headings(tab)
    tab.scroll_by(css(".scene"), 0.0, 5000.0)
    tab.press("space")
    if tab.count(css("dialog")) == 1 { tab.click("Move house") }
    after = headings(tab)
    if after.first_where(heading => not before.has(heading)) is some(new) {
      phone.expect_in_view(tab, css(".panel :is(h2, h3)", text: new))
    }

    if tab.count(css("#answers")) == 1 and tab.stored(:local, "shows-sound") == "true" {
      phone.expect_playable_by_eye(tab)
    }

    tab.store(:local, "shows-sound", "{shows_sound}")
    if after != before {
      go_to(tab, game, presses)
      _ = focus_control(tab, number)
    }

    tab.press("tab")
    number += 1
  }
}
