// Trying a finished evening again.
import test_tabs { BrowserTab, css, open_tab, wait }
import ./helpers { FakeSpeaker, give, go_on, meet_everyone, play, visits_on }
import ./sound/speaker { Speaker }
import ./visit { Visit }

with test_tabs, Speaker = FakeSpeaker {}

// Finishes Monday with 12 of 12, and leaves its results showing.
fn after_a_perfect_monday() -> BrowserTab {
  tab = meet_everyone()
  play(tab, :monday, visit => visit.right_answer())
  wait(1s)
  tab
}

// Tries Monday again, gets three walks wrong and reloads. Returns the new try's visits.
fn try_again_badly(tab: BrowserTab) -> List<Visit> {
  tab.click("Try it again")
  visits = visits_on(tab, :monday)
  for visit in visits[..3] {
    give(tab, if visit.is_stranger() { :name(:child) } else { :bark })
    go_on(tab)
  }

  tab.reload()
  visits
}

// Opens Week, where Monday should be the only finished evening.
fn expect_week_to_count(tab: BrowserTab, right: Int) {
  tab.click("Week")
  expect tab.texts(css(".evenings strong")) == ["{right}/12", "–", "–", "–", "–"]
  expect tab.texts(css(".scores dd"))[0] == "{right} of 12"
}

test "the old result stands during a new try, which is come back to like any unfinished evening" {
  set_time_limit(120s)
  tab = after_a_perfect_monday()
  _ = try_again_badly(tab)
  expect_week_to_count(tab, 12)
  expect tab.is_visible("You learned the rhythm.")
  expect tab.texts(css(".clues li")) == ["the walk 7", "the shoes 0", "neither 0"]

  tab.click("Family")
  tab.click("On to Monday evening")
  expect tab.is_visible("Carry on from walk 4") and tab.count(css(".prints .wrong")) == 3
}

test "the twelfth answer replaces the old result, even with a worse one" {
  set_time_limit(120s)
  tab = after_a_perfect_monday()
  visits = try_again_badly(tab)
  tab.click("Mon")
  for visit in visits[3..11] {
    go_on(tab)
    give(tab, visit.right_answer())
  }

  expect_week_to_count(tab, 12)
  tab.click("Mon")
  tab.click("Carry on from walk 12")
  give(tab, visits[11].right_answer())
  if each(true, false) { tab.reload() } else { tab.click("See what you learned") }
  expect_week_to_count(tab, 9)
  tab.click("Mon")
  expect tab.is_visible("Try it again") and visits_on(tab, :monday) == visits
}

test "a new family forgets the old result and the new try" {
  set_time_limit(120s)
  tab = after_a_perfect_monday()
  _ = try_again_badly(tab)
  for name in ["Week", "Meet a new family", "Move house"] { tab.click(name) }
  for name in ["Mormor", "Freja", "Nils", "Bo"] { tab.click("Listen to {name}") }
  tab.click("Week")
  expect tab.texts(css(".evenings strong")) == ["–", "–", "–", "–", "–"]
  tab.click("Mon")
  expect tab.texts(css(".panel button")) == ["Prick up your ears"]
}
