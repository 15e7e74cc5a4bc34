// What's in view on a phone after a press.
import json
import test_tabs { BrowserTab, becomes_true, css, wait }
import ./evening { Evening }
import ./helpers {
  FakeSpeaker, answer_round, begin, begin_lesson, each_of, focus_control, give, go_on, go_to,
  meet_everyone, places, play_rounds,
}
import ./household { Family }
import ./phones { Phone, narrow, sideways, tall }
import ./samples { game_after, game_with_friday, known_game, whole_week }
import ./sound/speaker { Speaker }

with test_tabs, Speaker = FakeSpeaker {}

test "the page fits a phone, with the stairs and all five answers in view" {
  set_time_limit(120s)
  tab = meet_everyone()
  phone = Phone { width: 360, height: 700 }
  tab.resize(phone.width, phone.height)
  expect not tab.overflows_horizontally(css("html"))
  _ = begin(tab, :monday)
  expect tab.bounding_box(css(".scene")).y >= 0.0
  phone.expect_in_view(tab, css(".answer"), count: 5)

  give(tab, :bark)
  expect not tab.overflows_horizontally(css("html"))
}

test "after each of an evening's answers, who it was and the explanation are in view" {
  set_time_limit(120s)
  phone = each(tall, narrow)
  tab = phone.open(known_game(), shows_sound: each(false, true))
  for visit in begin(tab, :tuesday) {
    give(tab, if visit.is_stranger() { :name(:mother) } else { visit.right_answer() })
    phone.expect_in_view(tab, css(".outcome :is(h3, p)"), count: 2)
    go_on(tab)
  }
}

test "a round's outcome is in view, whether it's right or wrong, by a button or by a key" {
  set_time_limit(120s)
  phone = each(tall, narrow)
  tab = phone.open(known_game(), shows_sound: each(false, true))
  for name in ["Practice", "Practice pace"] { tab.click(name) }
  var seen = Set<(Bool, Bool)>()
  for round in 0..10 {
    by_key = round % 2 == 1
    wait(500ms)
    if by_key { tab.press("1") } else { tab.click("The first") }
    wait(500ms)
    phone.expect_in_view(tab, css(".outcome :is(h3, p)"), count: 2)
    seen.add((by_key, tab.count(css(".outcome .right")) == 1))
    if by_key { tab.press("n") } else { go_on(tab) }
  }

  expect seen.size == 4
}

// On its side, a phone has room only for the drawing.
fn expect_playable_by_eye(phone: Phone, tab: BrowserTab) {
  phone.expect_in_view(tab, css(".trace"))
  if phone == sideways { return }
  is_lesson = tab.count(css(".choice")) > 0
  phone.expect_in_view(tab, css(".answer, .choice"), count: if is_lesson { 2 } else { 5 })
}

test "each of an evening's walks begins with its drawing and the answers in view" {
  set_time_limit(120s)
  phone = each(tall, narrow, sideways)
  tab = phone.open(known_game(), shows_sound: true)
  for visit in begin(tab, :tuesday) {
    expect_playable_by_eye(phone, tab)
    give(tab, if visit.is_stranger() { :name(:mother) } else { visit.right_answer() })
    go_on(tab)
  }
}

test "each of a lesson's rounds begins with its drawing and the answers in view" {
  set_time_limit(120s)
  phone = each(tall, narrow, sideways)
  tab = phone.open(known_game(), shows_sound: true)
  for name in ["Practice", "Practice pace"] { tab.click(name) }
  for _ in 0..10 {
    expect_playable_by_eye(phone, tab)
    play_rounds(tab, 1)
  }
}

// Nothing is pressed here. With the sound hidden, the player may be on her way down to the switch.
test "a round's second walk brings its drawing back, and otherwise leaves the page still" {
  set_time_limit(120s)
  phone = each(narrow, sideways)
  shows_sound = each(true, false)
  tab = phone.open(known_game(), shows_sound: shows_sound)
  for name in ["Practice", "Practice pace"] { tab.click(name) }
  tab.scroll_by(css(".scene"), 0.0, 5000.0)
  heading = tab.bounding_box(css("h2"))
  expect becomes_true(20s, () => tab.is_visible("The second walk is playing…"))
  if shows_sound {
    expect_playable_by_eye(phone, tab)
  } else {
    expect tab.bounding_box(css("h2")) == heading
  }
}

// The tenth walk has a longer question, the Tanakas have the longest name, and a browser that has
// no sound adds a warning.
test "there's room to play every evening by eye" with Speaker = FakeSpeaker { is_broken: true } {
  set_time_limit(120s)
  phone = each(tall, narrow)
  var game = game_after(each(Family.okafor, Family.tanaka), 0)
  for evening in Evening.all {
    game.begin(evening, 1)
    for position in 0..9 { expect game.answer(evening, position, :bark) }
  }

  tab = phone.open(game, shows_sound: true)
  for evening in Evening.all {
    for name in [evening.day.first_bytes(3), "Carry on from walk 10"] { tab.click(name) }
    expect tab.has_text(css(".strip"), "This browser can't play sound.")
    expect_playable_by_eye(phone, tab)
  }
}

test "the warning that there's no sound is in view when it first appears"
    with Speaker = FakeSpeaker { is_broken: true } {
  set_time_limit(120s)
  phone = each(tall, narrow)
  tab = phone.open(known_game())
  tab.click("Bottles")
  phone.expect_in_view(tab, css(".strip .alert"))
}

// The first half scrolls the page, which can put an answer where the replay was.
test "a double click on a replay doesn't answer" {
  set_time_limit(120s)
  tab = narrow.open(known_game(), shows_sound: true)
  for name in ["Practice", "Practice pace"] { tab.click(name) }
  wait(1s)
  tab.scroll_by(css(".scene"), 0.0, 5000.0)
  replay = tab.bounding_box("Replay first")
  tab.double_click("Replay first")
  expect tab.bounding_boxes(css(".choice"))[0].overlaps(replay) and tab.count(css(".outcome")) == 0
}

test "a lesson that's opened from the results has its question and both answers in view" {
  set_time_limit(120s)
  tab = narrow.open(game_with_friday())
  tab.click("Fri")
  tab.click(css(".slips button"))
  narrow.expect_in_view(tab, css(".panel :is(h3, .playing, .choice)"), count: 4)
}

fn expect_lines_in_view(phone: Phone, tab: BrowserTab, lines: [Str]) {
  wait(1s)
  for line in lines {
    phone.expect_in_view(tab, css(".panel :is(h2, h3, p)", text: line))
  }
}

// It presses from the foot of the page, which is the furthest that a player can be from the top.
fn go_on_from_below(tab: BrowserTab, by_key: Bool) {
  tab.scroll_by(css(".panel .primary"), 0.0, 2000.0)
  if by_key { tab.press("n") } else { go_on(tab) }
}

test "an evening's results open with the heading, the verdict and who got past in view" {
  set_time_limit(120s)
  phone = each(tall, narrow)
  by_key = each(true, false)
  tab = phone.open(known_game())
  for position, visit in begin(tab, :tuesday) {
    give(tab, if visit.is_stranger() { :name(:mother) } else { visit.right_answer() })
    if position < 11 { go_on(tab) } else { go_on_from_below(tab, by_key) }
  }

  expect_lines_in_view(phone, tab, [
    "The great shoe muddle",
    "You learned the rhythm.",
    "4 strangers got past you.",
  ])
}

// Showing the sound puts a strip between the stairs and the results.
test "the whole week opens with its heading and verdict in view, from Friday or from Family" {
  set_time_limit(120s)
  phone = each(tall, narrow, Phone { width: 664, height: 390 })
  tab = phone.open(whole_week(), shows_sound: each(false, true))
  for start in ["Fri", "Family"] {
    tab.click(start)
    tab.click("See the whole week")
    expect_lines_in_view(phone, tab, ["Your week with the Okafors", "You learned the rhythm."])
  }
}

test "a lesson's end opens with the score, and whether it passed, in view" {
  set_time_limit(120s)
  phone = each(tall, narrow)
  by_key = each(true, false)
  tab = phone.open(known_game())
  begin_lesson(tab, "pace")
  play_rounds(tab, 9)
  answer_round(tab, true)
  wait(500ms)
  if by_key { tab.store(:local, "shows-sound", "false") }
  go_on_from_below(tab, by_key)
  expect_lines_in_view(phone, tab, ["You scored 6 of 6.", "You passed. Good dog!"])
}

test "going on to an evening opens it with its day and title in view" {
  set_time_limit(120s)
  phone = each(tall, narrow)
  var game = game_after(:okafor, 12)
  game.begin(:tuesday, 1)
  tab = phone.open(game)
  tab.click("On to Tuesday evening")
  phone.expect_in_view(tab, css("hgroup", showing: "The great shoe muddle"))

  for position in 0..12 { expect game.answer(:tuesday, position, :bark) }
  tab.store(:local, "footsteps", json.encode(game))
  tab.click("On to Wednesday")
  phone.expect_in_view(tab, css("hgroup", showing: "The builders are in"))
}

test "moving house opens with the new family's name in view" {
  set_time_limit(120s)
  phone = each(tall, narrow)
  tab = phone.open(whole_week())
  for name in ["Week", "Meet a new family", "Move house"] { tab.click(name) }
  phone.expect_in_view(tab, css("h2", text: "Meet the Lindqvists"))
}

fn headings(tab: BrowserTab) -> List<Text> { tab.texts(css(".panel :is(h2, h3)")) }

// The key is pressed at the foot of the page, where the stairs hide the most.
test "whichever control is pressed, what it brings up is in view" {
  set_time_limit(120s)
  (game, presses) = each_of(places())
  (phone, shows_sound) = each((tall, true), (narrow, false), (sideways, true))
  tab = phone.open(game, shows_sound: shows_sound)
  go_to(tab, game, presses)

  // The first stop is the tab's panel itself, which isn't a control.
  var number = 2
  expect focus_control(tab, number)
  while tab.count(css("main :focus")) == 1 {
    before = headings(tab)
    tab.scroll_by(css(".scene"), 0.0, 5000.0)
    tab.press("space")
    if tab.count(css("dialog")) == 1 { tab.click("Move house") }
    after = headings(tab)
    if after.first_where(heading => not before.has(heading)) is some(new) {
      phone.expect_in_view(tab, css(".panel :is(h2, h3)", text: new))
    }

    if tab.count(css("#answers")) == 1 and tab.stored(:local, "shows-sound") == "true" {
      expect_playable_by_eye(phone, tab)
    }

    tab.store(:local, "shows-sound", "{shows_sound}")
    if after != before {
      go_to(tab, game, presses)
      _ = focus_control(tab, number)
    }

    tab.press("tab")
    number += 1
  }
}
