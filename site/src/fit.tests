// Every screen fits the width of the smallest phone. What's in view on one is in in_view.tests.
import test_tabs { BrowserTab, css, wait }
import ./game { Game }
import ./helpers { FakeSpeaker, answer_round, begin_lesson, each_of, give, go_on, open_with }
import ./household { Family }
import ./phones { narrow }
import ./samples { game_after, game_with_friday }
import ./sound/speaker { Speaker }

with test_tabs, Speaker = FakeSpeaker {}

// The page's margin is 12 px, and a panel's is 14 more.
fn expect_fit(tab: BrowserTab) {
  expect not tab.overflows_horizontally(css("html"))
  for (parts, margin) in [("[role=tab]", 12.0), (".panel :is(button, p, dd, li, .badge)", 26.0)] {
    for box in tab.bounding_boxes(css(parts)) { expect box.x + box.width <= 320.5 - margin }
  }
}

test "Family fits a phone, with each family's names, before and after they're met" {
  set_time_limit(120s)
  family = each_of(Family.all)
  tab = narrow.open(Game(family, 1))
  expect_fit(tab)
  for name in [family.gran, family.mother, family.father, family.child] {
    tab.click("Listen to {name}")
  }

  expect_fit(tab)
}

test "an evening, its results and Week all fit a phone" {
  set_time_limit(120s)
  tab = narrow.open(game_with_friday())
  for name in ["Fri", "Week", "Thu", "Prick up your ears"] {
    tab.click(name)
    expect_fit(tab)
  }

  give(tab, :bark)
  expect_fit(tab)
}

test "all eight tabs fit a phone, with none cut short" {
  set_time_limit(120s)
  tab = narrow.open(game_after(:okafor, 0))
  expect tab.texts(css("[role=tab]"))
    == ["Family", "Mon", "Tue", "Wed", "Thu", "Fri", "Week", "Practice"]
  expect not tab.overflows_horizontally(css("[role=tablist]"))
  for i in 1..=8 {
    expect not tab.overflows_horizontally(css("[role=tab]:nth-child({i})"))
  }
}

test "Practice fits a phone, and so does each round of a lesson, and its end" {
  set_time_limit(240s)
  tab = narrow.open(game_after(:tanaka, 0))
  begin_lesson(tab, "heel to toe")
  for _ in 0..10 {
    expect_fit(tab)
    answer_round(tab, true)
    wait(500ms)
    expect_fit(tab)
    go_on(tab)
  }

  expect_fit(tab)
  wait(500ms)
  tab.click("All lessons")
  expect_fit(tab)
}

test "a phone's logbook is at most 1,000 px high, and has all that it has on a wide screen" {
  set_time_limit(120s)
  tab = open_with(game_with_friday())
  tab.click("Fri")
  cells = tab.texts(css("tbody td"))
  tab.resize(each(320, 390), 640)
  logbook = tab.bounding_box(css(".logbook"))
  expect logbook.height <= 1000.0 and tab.texts(css("tbody td")) == cells
  expect tab.is_visible("Sort by") and tab.bounding_boxes(css("tbody .signature")).size == 12

  boxes = tab.bounding_boxes(css("tbody td"))
  expect boxes.size == 12 * 6
  for i, box in boxes {
    expect box.width > 20.0 and box.x + box.width <= logbook.x + logbook.width
    expect not boxes[..i].any(earlier => earlier.overlaps(box))
  }
}
