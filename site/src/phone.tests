// Every screen on the smallest phone.
import test_tabs { BrowserTab, css }
import ./game { Game }
import ./helpers { FakeSpeaker, game_after, give, open_with }
import ./household { Family }
import ./sound/speaker { Speaker }

with test_tabs, Speaker = FakeSpeaker {}

fn on_a_phone(game: Game) -> BrowserTab {
  tab = open_with(game)
  tab.resize(320, 640)
  tab
}

// The page's margin is 12 px, and a panel's is 14 more.
fn expect_fit(tab: BrowserTab) {
  expect not tab.overflows_horizontally(css("html"))
  for (parts, margin) in [("[role=tab]", 12.0), (".panel :is(button, p, dd, li, .badge)", 26.0)] {
    for box in tab.bounding_boxes(css(parts)) { expect box.x + box.width <= 320.5 - margin }
  }
}

test "Family fits, with each family's names, before and after they're met" {
  set_time_limit(120s)
  family = Family.all[each(0..4)]
  tab = on_a_phone(Game(family, 1))
  expect_fit(tab)
  for name in [family.gran, family.mother, family.father, family.child] {
    tab.click("Listen to {name}")
  }

  expect_fit(tab)
}

// The Tanakas have the longest name.
test "an evening, its results and Week all fit" {
  set_time_limit(120s)
  tab = on_a_phone(game_after(:tanaka, 12))
  for name in ["Mon", "Week", "Fri", "Prick up your ears"] {
    tab.click(name)
    expect_fit(tab)
  }

  give(tab, :bark)
  expect_fit(tab)
}
