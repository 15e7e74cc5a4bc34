// Every screen on the smallest phone.
import test_tabs { BrowserTab, css, wait }
import ./game { Game }
import ./helpers {
  FakeSpeaker, answer_round, begin, begin_lesson, give, go_on, open_with, play_rounds,
}
import ./household { Family }
import ./samples { game_after, known_game, whole_week }
import ./sound/speaker { Speaker }

with test_tabs, Speaker = FakeSpeaker {}

fn on_a_phone(game: Game) -> BrowserTab {
  tab = open_with(game)
  tab.resize(320, 640)
  tab
}

// The page's margin is 12 px, and a panel's is 14 more.
fn expect_fit(tab: BrowserTab) {
  expect not tab.overflows_horizontally(css("html"))
  for (parts, margin) in [("[role=tab]", 12.0), (".panel :is(button, p, dd, li, .badge)", 26.0)] {
    for box in tab.bounding_boxes(css(parts)) { expect box.x + box.width <= 320.5 - margin }
  }
}

test "Family fits, with each family's names, before and after they're met" {
  set_time_limit(120s)
  family = Family.all[each(0..4)]
  tab = on_a_phone(Game(family, 1))
  expect_fit(tab)
  for name in [family.gran, family.mother, family.father, family.child] {
    tab.click("Listen to {name}")
  }

  expect_fit(tab)
}

// The Tanakas have the longest name.
test "an evening, its results and Week all fit" {
  set_time_limit(120s)
  tab = on_a_phone(game_with_friday())
  for name in ["Fri", "Week", "Thu", "Prick up your ears"] {
    tab.click(name)
    expect_fit(tab)
  }

  give(tab, :bark)
  expect_fit(tab)
}

test "all eight tabs fit, with none cut short" {
  set_time_limit(120s)
  tab = on_a_phone(game_after(:okafor, 0))
  expect tab.texts(css("[role=tab]"))
    == ["Family", "Mon", "Tue", "Wed", "Thu", "Fri", "Week", "Practice"]
  expect not tab.overflows_horizontally(css("[role=tablist]"))
  for i in 1..=8 {
    expect not tab.overflows_horizontally(css("[role=tab]:nth-child({i})"))
  }
}

test "Practice fits, and so does each round of a lesson, and its end" {
  set_time_limit(240s)
  tab = on_a_phone(game_after(:tanaka, 0))
  tab.set_frame_rate(1)
  begin_lesson(tab, "heel to toe")
  for _ in 0..10 {
    expect_fit(tab)
    answer_round(tab, true)
    wait(500ms)
    expect_fit(tab)
    go_on(tab)
  }

  expect_fit(tab)
  wait(500ms)
  tab.click("All lessons")
  expect_fit(tab)
}

test "a lesson that's opened from the results has its question and both answers in view" {
  set_time_limit(120s)
  tab = on_a_phone(game_with_friday())
  tab.click("Fri")
  tab.click(css(".slips button"))
  scene = tab.bounding_box(css(".scene"))
  boxes = tab.bounding_boxes(css(".panel :is(h3, .playing, .choice)"))
  expect boxes.size == 4
  for box in boxes {
    expect box.y >= scene.y + scene.height and box.y + box.height <= 640.0
  }
}

// Each text is whole in the window, and below the stairs.
fn expect_in_view(tab: BrowserTab, height: Int, texts: [Str]) {
  wait(1s)
  scene = tab.bounding_box(css(".scene"))
  for text in texts {
    box = tab.bounding_box(css(".panel :is(h2, h3, p)", text: text))
    expect box.y >= max(0.0, scene.y + scene.height) and box.y + box.height <= F64(height)
  }
}

// It presses from the foot of the page, which is the furthest that a player can be from the top.
fn go_on_from_below(tab: BrowserTab, by_key: Bool) {
  tab.scroll_by(css(".panel .primary"), 0.0, 2000.0)
  if by_key { tab.press("n") } else { go_on(tab) }
}

test "an evening's results open with the heading, the verdict and who got past in view" {
  set_time_limit(120s)
  (width, height) = each((390, 664), (320, 640))
  by_key = each(true, false)
  tab = open_with(known_game())
  tab.resize(width, height)
  tab.set_frame_rate(1)
  for position, visit in begin(tab, :tuesday) {
    give(tab, if visit.is_stranger() { :name(:mother) } else { visit.right_answer() })
    if position < 11 { go_on(tab) } else { go_on_from_below(tab, by_key) }
  }

  expect_in_view(tab, height, [
    "The great shoe muddle",
    "You learned the rhythm.",
    "4 strangers got past you.",
  ])
}

// Showing the sound puts a strip between the stairs and the results. On its side, a phone doesn't
// pin the stairs.
test "the whole week opens with its heading and verdict in view, from Friday or from Family" {
  set_time_limit(120s)
  (width, height) = each((390, 664), (320, 640), (664, 390))
  tab = open_with(whole_week())
  tab.resize(width, height)
  tab.store(:local, "shows-sound", each("false", "true"))
  for start in ["Fri", "Family"] {
    tab.click(start)
    tab.click("See the whole week")
    expect_in_view(tab, height, ["Your week with the Okafors", "You learned the rhythm."])
  }
}

test "a lesson's end opens with the score, and whether it passed, in view" {
  set_time_limit(120s)
  (width, height) = each((390, 664), (320, 640))
  by_key = each(true, false)
  tab = open_with(known_game())
  tab.resize(width, height)
  tab.set_frame_rate(1)
  begin_lesson(tab, "pace")
  play_rounds(tab, 9)
  answer_round(tab, true)
  wait(500ms)
  if by_key { tab.store(:local, "shows-sound", "false") }
  go_on_from_below(tab, by_key)
  expect_in_view(tab, height, ["You scored 6 of 6.", "You passed. Good dog!"])
}

// Friday has the longest entries, since its walkers carry bags.
fn game_with_friday() -> Game {
  var game = game_after(:tanaka, 0)
  game.begin(:friday, 1)
  for position, visit in copy game.block(:friday)?.visits else [] {
    given = if position % 2 == 0 { visit.right_answer() } else { :name(:gran) }
    expect game.answer(:friday, position, given)
  }

  game
}

// This one used to be 2,762 px high at a width of 320, and 2,462 at 390.
test "the logbook is at most 1,000 px high, and has all that it has on a wide screen" {
  set_time_limit(120s)
  tab = open_with(game_with_friday())
  tab.click("Fri")
  cells = tab.texts(css("tbody td"))
  tab.resize(each(320, 390), 640)
  logbook = tab.bounding_box(css(".logbook"))
  expect logbook.height <= 1000.0 and tab.texts(css("tbody td")) == cells
  expect tab.is_visible("Sort by") and tab.bounding_boxes(css("tbody .signature")).size == 12

  boxes = tab.bounding_boxes(css("tbody td"))
  expect boxes.size == 12 * 6
  for i, box in boxes {
    expect box.width > 20.0 and box.x + box.width <= logbook.x + logbook.width
    expect not boxes[..i].any(earlier => earlier.overlaps(box))
  }
}
