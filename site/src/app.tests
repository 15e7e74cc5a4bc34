import test_tabs { css, open_tab, role, wait }
import ./helpers {
  FakeSpeaker, begin, begin_lesson, drawn_gait, give, meet_everyone, mood, visits_on, who_shows,
}
import ./samples { known_link }
import ./setting { Setting }
import ./sound/footsteps
import ./words

test "the first evening in README.md goes as it's shown there"
    with test_tabs, Speaker = FakeSpeaker {} {
  set_time_limit(120s)
  tab = open_tab("/#{known_link}")
  tab.set_frame_rate(4)
  expect tab.is_visible("Meet the Okafors")
  expect tab.texts(css(".member strong")) == ["Nana Bea", "Ada", "Otis", "Pip"]
  expect tab.texts(css(".member small")) == [
    "slow, lopsided, long roll, long drag",
    "brisk, slight hitch, short roll, light scuff",
    "unhurried, even, clear roll, clear scuff",
    "quick, real limp, flat-footed, no scuff",
  ]

  tab.click("Listen to Otis")
  expect tab.is_visible("Boots on bare wood")
  tab.click("Carpet")
  expect tab.is_visible("Boots on carpet") and who_shows(tab) == "father"

  for name in ["Nana Bea", "Ada", "Pip"] { tab.click("Listen to {name}") }
  for name in ["On to Monday evening", "Prick up your ears"] { tab.click(name) }
  expect tab.is_visible("Walk 1 of 12: who is it?")
  for position, visit in visits_on(tab, :monday) {
    give(tab, visit.right_answer())
    if position < 11 { tab.press("n") } else { tab.click("See what you learned") }
  }

  expect tab.is_visible("You learned the rhythm.") and tab.is_visible("No stranger got past you.")
}

test "the dog dozes until someone is called, and then listens to them"
    with test_tabs, Speaker = FakeSpeaker {} {
  tab = open_tab("/")
  expect mood(tab) == "dozing" and who_shows(tab) == "nobody" and Speaker.heard.is_empty()
  tab.click("Listen to Otis")
  expect mood(tab) == "listening" and who_shows(tab) == "father"

  // The sound, the drawing and the words are all of the same walk.
  gait = drawn_gait(tab, ".trace")
  expect Speaker.heard == footsteps.render(gait, Setting { shoes: :boots }).samples
  expect tab.texts(css(".member small"))[2] == words.describe(gait)
}

test "other shoes, another floor and a bag change the noise and leave the rhythm"
    with test_tabs, Speaker = FakeSpeaker {} {
  tab = open_tab("/")
  tab.click("Listen to Ada")
  gait = drawn_gait(tab, ".trace")
  wave = tab.attribute(css(".wave"), "d")
  for choice in ["Clogs", "Stone", "Bottles"] { tab.click(choice) }
  expect tab.is_visible("Clogs on stone, with a bag of bottles")
  expect tab.attribute(css(".stairwell"), "data-floor") == "stone"
  expect tab.count(css(".scene [data-shoes=clogs]")) == 2 and tab.count(css(".scene .bottle")) == 1
  expect drawn_gait(tab, ".trace") == gait and tab.attribute(css(".wave"), "d") != wave
  setting = Setting { shoes: :clogs, floor: :stone, bag: :bottles }
  expect Speaker.heard == footsteps.render(gait, setting).samples

  tab.click("Own")
  expect tab.is_visible("Heels on stone, with a bag of bottles")
}

test "no arrow key opens another screen until the whole family has been met"
    with test_tabs, Speaker = FakeSpeaker {} {
  tab = open_tab("/")
  for name in ["Nana Bea", "Ada", "Otis"] { tab.click("Listen to {name}") }
  for key in ["right", "left", "end"] {
    tab.press_in("Family", key)
    tab.press("enter")
  }

  expect tab.is_visible("Meet the Okafors") and tab.is_disabled("Week")

  tab.click("Listen to Pip")
  tab.press_in("Family", "right")
  tab.press("enter")
  expect tab.is_visible("A quiet night")
}

test "a browser that has no sound says so"
    with test_tabs, Speaker = FakeSpeaker { is_broken: true } {
  tab = open_tab("/")
  tab.click("Listen to Pip")
  expect tab.has_text(role(:alert), "This browser can't play sound.")
}

test "the real speaker plays one walk over another without trouble" with test_tabs {
  tab = open_tab("/")

  // Asking about the layout moves this test to Chromium, which has Web Audio.
  expect tab.bounding_box(css(".scene")).width > 0.0
  tab.click("Listen to Otis")
  wait(1s)
  tab.click("Listen to Pip")
  expect tab.count(role(:alert)) == 0 and tab.browser_messages().is_empty()
}

test "no run of clicks, keys and reloads breaks the page" with test_tabs, Speaker = FakeSpeaker {} {
  set_time_limit(120s)
  tab = meet_everyone()
  if each(true, false) { _ = begin(tab, :friday) } else { begin_lesson(tab, "pace") }
  for _ in 0..15 {
    tab.run_random_steps(8)
    wait(500ms)
  }
}
