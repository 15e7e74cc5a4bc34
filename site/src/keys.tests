import test_tabs { css, wait }
import ./evening { Evening }
import ./game { Marks }
import ./helpers {
  FakeSpeaker, begin, begin_lesson, give, go_on, meet_everyone, members_place, play, saved_game,
  visits_on,
}
import ./sound/speaker { Speaker }

with test_tabs, Speaker = FakeSpeaker {}

test "an evening can be played from the keyboard" {
  tab = meet_everyone()
  _ = begin(tab, :monday)
  for key in ["4", "b", "1", "3", "2"] {
    wait(1s)
    tab.press("n")
    tab.press(key)
    wait(1s)

    // Once a walk is answered, another answer does nothing.
    tab.press("1")
    expect tab.is_focused("Next walk")
    tab.press(if key == "b" { "enter" } else { "n" })
  }

  expect saved_game(tab).block(:monday)?.answers
    == [Answer.name(:child), :bark, :name(:gran), :name(:father), :name(:mother)]

  wait(10s)
  expect tab.is_visible("They're at your door.")
  tab.press("r")
  expect tab.is_visible("Someone is on the stairs…")
}

test "a lesson can be taken from the keyboard, and its keys never reach an evening" {
  set_time_limit(120s)
  tab = meet_everyone()
  play(tab, :monday, visit => visit.right_answer())
  tuesday = begin(tab, :tuesday)
  for visit in tuesday[..2] {
    give(tab, visit.right_answer())
    go_on(tab)
  }

  before = saved_game(tab)
  begin_lesson(tab, "scuff")
  for _ in 0..10 {
    (right, wrong) = if members_place(tab) == :first { ("1", "2") } else { ("2", "1") }
    wait(500ms)
    for key in ["n", "3", "b", right] { tab.press(key) }
    wait(500ms)

    // Once a round is answered, another answer does nothing.
    for key in [wrong, "n"] { tab.press(key) }
  }

  expect saved_game(tab).marks.get(:scuff) == Marks { latest: 6, best: 6 }
  expect Evening.all.all(evening => saved_game(tab).block(evening) == before.block(evening))
  tab.click("Week")
  expect tab.texts(css(".evenings strong")) == ["12/12", "–", "–", "–", "–"]
  for name in ["Tue", "Carry on from walk 3"] { tab.click(name) }
  expect tab.is_visible("Walk 3 of 12: who is it?") and visits_on(tab, :tuesday) == tuesday

  for name in ["Week", "Meet a new family", "Move house"] { tab.click(name) }
  for name in ["Mormor", "Freja", "Nils", "Bo"] {
    expect tab.is_disabled("Practice")
    tab.click("Listen to {name}")
  }

  tab.click("Practice")
  expect tab.count(css(".marks", text: "No score yet")) == 4
}

test "R replays both of a round's walks" {
  tab = meet_everyone()
  begin_lesson(tab, "pace")
  wait(20s)
  tab.press("r")
  expect tab.is_visible("The first walk is playing…")
  wait(20s)
  expect tab.is_visible("That was the second walk.")
}

test "R does nothing after an answer, and no key does anything where no walk is asked about" {
  tab = meet_everyone()
  _ = begin(tab, :monday)
  wait(1s)
  tab.press("b")
  reaction = copy Speaker.heard
  wait(1s)
  tab.press("r")
  expect Speaker.heard == reaction and tab.is_visible("Next walk")

  before = tab.stored(:local, "footsteps")
  for screen in ["Family", "Week", "Practice", "Mon"] {
    tab.click(screen)
    wait(1s)
    for key in ["1", "b", "r", "n"] { tab.press(key) }
    expect Speaker.heard.is_empty() and tab.stored(:local, "footsteps") == before
  }

  expect tab.is_visible("Carry on from walk 2")
}
