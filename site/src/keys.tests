import test_tabs { wait }
import ./helpers { FakeSpeaker, begin, meet_everyone, saved_game }
import ./sound/speaker { Speaker }

with test_tabs, Speaker = FakeSpeaker {}

test "an evening can be played from the keyboard" {
  tab = meet_everyone()
  _ = begin(tab, :monday)
  for key in ["4", "b", "1", "3", "2"] {
    wait(1s)
    tab.press("n")
    tab.press(key)
    wait(1s)

    // Once a walk is answered, another answer does nothing.
    tab.press("1")
    expect tab.is_focused("Next walk")
    tab.press(if key == "b" { "enter" } else { "n" })
  }

  expect saved_game(tab).block(:monday)?.answers
    == [Answer.name(:child), :bark, :name(:gran), :name(:father), :name(:mother)]

  wait(10s)
  expect tab.is_visible("They're at your door.")
  tab.press("r")
  expect tab.is_visible("Someone is on the stairs…")
}
