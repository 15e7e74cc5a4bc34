// Trying a finished evening again.
import test_tabs { BrowserTab, css, wait }
import ./helpers {
  FakeSpeaker, begin, give, go_on, meet_everyone, open_with, play, saved_game, visits_on,
}
import ./samples { game_retrying }
import ./sound/speaker { Speaker }
import ./visit { Visit }

with test_tabs, Speaker = FakeSpeaker {}

// Finishes Monday with 12 of 12, and leaves its results showing.
fn after_a_perfect_monday() -> BrowserTab {
  tab = meet_everyone()
  play(tab, :monday, visit => visit.right_answer())
  wait(1s)
  tab
}

// Tries Monday again, gets three walks wrong and reloads. Returns the new try's visits.
fn try_again_badly(tab: BrowserTab) -> List<Visit> {
  tab.click("Try it again")
  visits = visits_on(tab, :monday)
  for visit in visits[..3] {
    give(tab, if visit.is_stranger() { :name(:child) } else { :bark })
    go_on(tab)
  }

  tab.reload()
  visits
}

// Opens Week, where Monday should be the only finished evening.
fn expect_week_to_count(tab: BrowserTab, right: Int) {
  tab.click("Week")
  expect tab.texts(css(".evenings strong")) == ["{right}/12", "–", "–", "–", "–"]
  expect tab.texts(css(".scores dd"))[0] == "{right} of 12"
}

test "the old result stands during a new try, which is come back to like any unfinished evening" {
  set_time_limit(120s)
  tab = after_a_perfect_monday()
  _ = try_again_badly(tab)
  expect_week_to_count(tab, 12)
  expect tab.is_visible("You learned the rhythm.")
  expect tab.texts(css(".clues li")) == ["the walk 7", "the shoes 0", "neither 0"]

  tab.click("Family")
  tab.click("On to Monday evening")
  expect tab.texts(css(".panel button")) == ["Give up this try", "Carry on from walk 4"]
  expect tab.count(css(".prints .wrong")) == 3
}

test "giving up a try brings back the old results and logbook, and the next try is newly dealt" {
  set_time_limit(120s)
  tab = after_a_perfect_monday()
  (first_visits, results) = (visits_on(tab, :monday), tab.texts(css(".panel")))
  expect tab.count(css(".panel tbody tr")) == 12
  dropped = try_again_badly(tab)
  tab.click("Mon")
  tab.click("Give up this try")
  expect tab.texts(css(".panel")) == results
  tab.reload()
  tab.click("Mon")
  expect tab.texts(css(".panel")) == results and visits_on(tab, :monday) == first_visits

  tab.click("Try it again")
  expect tab.is_visible("Walk 1 of 12: who is it?")
  expect not [first_visits, dropped].has(visits_on(tab, :monday))
}

test "a try with no answers can be begun afresh or given up, and the result outlasts both" {
  set_time_limit(120s)
  tab = after_a_perfect_monday()
  before = saved_game(tab)
  tab.click("Try it again")
  expect_week_to_count(tab, 12)
  _ = begin(tab, :monday)
  expect_week_to_count(tab, 12)
  tab.click("Mon")
  expect tab.texts(css(".panel button")) == ["Give up this try", "Prick up your ears"]
  tab.click("Give up this try")
  expect saved_game(tab) == before
}

test "a first try can't be given up, even while another evening is being tried again" {
  tab = open_with(game_retrying(3))
  for visit in begin(tab, :tuesday)[..2] {
    give(tab, visit.right_answer())
    go_on(tab)
  }

  tab.reload()
  tab.click("Tue")
  expect tab.texts(css(".panel button")) == ["Carry on from walk 3"]
  expect_week_to_count(tab, 4)
}

test "the second half of a double click neither gives up a try nor starts another" {
  tab = open_with(game_retrying(3))
  tab.click("Mon")
  tab.fire_event("Give up this try", "click", detail: "2")
  expect saved_game(tab) == game_retrying(3)
  tab.click("Give up this try")
  tab.click("Try it again")
  expect tab.is_visible("Monday, walk by walk")
}

test "the buttons that give up a try and carry it on fit a small phone" {
  set_time_limit(120s)
  tab = open_with(game_retrying(11))
  tab.resize(320, 640)
  tab.click("Mon")
  expect tab.is_visible("Give up this try") and not tab.overflows_horizontally(css("html"))
}

test "the twelfth answer replaces the old result, even with a worse one" {
  set_time_limit(120s)
  tab = after_a_perfect_monday()
  visits = try_again_badly(tab)
  tab.click("Mon")
  for visit in visits[3..11] {
    go_on(tab)
    give(tab, visit.right_answer())
  }

  expect_week_to_count(tab, 12)
  tab.click("Mon")
  tab.click("Carry on from walk 12")
  give(tab, visits[11].right_answer())
  if each(true, false) { tab.reload() } else { tab.click("See what you learned") }
  expect_week_to_count(tab, 9)
  tab.click("Mon")
  expect tab.is_visible("Try it again") and visits_on(tab, :monday) == visits
}

test "a new family forgets the old result and the new try" {
  set_time_limit(120s)
  tab = after_a_perfect_monday()
  _ = try_again_badly(tab)
  for name in ["Week", "Meet a new family", "Move house"] { tab.click(name) }
  for name in ["Mormor", "Freja", "Nils", "Bo"] { tab.click("Listen to {name}") }
  tab.click("Week")
  expect tab.texts(css(".evenings strong")) == ["–", "–", "–", "–", "–"]
  tab.click("Mon")
  expect tab.texts(css(".panel button")) == ["Prick up your ears"]
}
