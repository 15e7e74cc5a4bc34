import test_tabs { css, open_tab, wait, role }
import ./helpers { FakeSpeaker }

test "the dog dozes until someone is called, and then listens to them"
    with test_tabs, Speaker = FakeSpeaker {} {
  tab = open_tab("/")
  expect tab.attribute(css(".dog"), "data-mood") == "dozing"
  expect Speaker.heard.is_empty()
  tab.click("Listen to Otis")
  expect tab.attribute(css(".dog"), "data-mood") == "listening"
  expect tab.attribute(css(".scene .person"), "data-role") == "father"
  expect Speaker.heard.size > 32000 * 5
}

test "the real speaker plays one walk over another without trouble" with test_tabs {
  tab = open_tab("/")

  // Asking about the layout moves this test to Chromium, which has Web Audio.
  expect tab.bounding_box(css(".scene")).width > 0.0
  tab.click("Listen to Otis")
  wait(1s)
  tab.click("Listen to Pip")
  expect tab.count(role(:alert)) == 0 and tab.browser_messages().is_empty()
}
