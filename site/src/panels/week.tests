import json
import test_tabs { css, open_tab }
import ../helpers { FakeSpeaker, begin, give, meet_everyone, play, saved_game }
import ../samples { game_after }
import ../sound/speaker { Speaker }

with test_tabs, Speaker = FakeSpeaker {}

test "the week adds up the finished evenings, and leaves out one that's under way" {
  set_time_limit(120s)
  tab = meet_everyone()
  tab.click("Week")
  expect tab.has_text(css(".panel"), "Finish an evening")

  play(tab, :monday, visit => visit.right_answer())
  give(tab, begin(tab, :tuesday)[0].right_answer())
  play(tab, :friday, visit => visit.answer_by_shoes())
  tab.click("See the whole week")
  expect tab.texts(css(".evenings strong")) == ["12/12", "–", "–", "–", "1/12"]
  expect tab.texts(css(".clues li")) == ["the walk 7", "the shoes 11", "neither 0"]
  expect tab.texts(css(".scores dd"))[..5] == ["13 of 24", "6 of 24", "4 of 4", "4 of 12", "5 of 8"]
  expect tab.is_visible("You learned the shoes.")

  tab.click("Family")
  expect tab.is_visible("On to Tuesday evening")
}

test "an evening that's finished out of turn has its own tile, and each tile opens its evening" {
  set_time_limit(120s)
  tab = meet_everyone()
  play(tab, :wednesday, visit => visit.right_answer())
  tab.click("Family")
  expect tab.is_visible("On to Monday evening")
  tab.click("Week")
  expect tab.texts(css(".evenings strong")) == ["–", "–", "12/12", "–", "–"]
  expect tab.texts(css(".conditions dt"))
    == ["Family in their own shoes", "Family in other shoes", "Strangers", "On carpet or stone"]

  tab.click(css(".evenings button", showing: "Wed"))
  expect tab.is_visible("Wednesday, walk by walk")
  tab.click("Week")
  tab.click(css(".evenings button", showing: "Thu"))
  expect tab.is_visible("Shopping day") and tab.is_visible("Prick up your ears")
}

test "moving house asks first, and then starts again with people who haven't been met" {
  tab = meet_everyone()
  _ = begin(tab, :monday)
  before = saved_game(tab)
  other = open_tab("/")
  other.click("Mon")
  other.click("Prick up your ears")

  tab.click("Week")
  tab.click("Meet a new family")
  expect tab.has_text(css("dialog"), "results and your lesson scores will be forgotten")
  tab.click("Cancel")
  expect saved_game(tab).household == before.household

  tab.click("Meet a new family")
  tab.click("Move house")
  expect saved_game(tab).block(:monday) is none
  for each_tab in [tab, other] {
    expect each_tab.is_visible("Meet the Lindqvists") and each_tab.is_disabled("You've met 0 of 4")
  }
}

test "the walks are dealt afresh for each new player, and at each move" {
  tab = open_tab("/")
  moves = each(true, false)
  var dealt = Set<List<Text>>()
  for _ in 0..4 {
    if moves {
      tab.store(:local, "footsteps", json.encode(game_after(:okafor, 0)))
      for name in ["Week", "Meet a new family", "Move house"] { tab.click(name) }
    } else {
      tab.reload()
    }

    dealt.add(tab.texts(css(".member small")))
  }

  expect dealt.size == 4
}
