import test_tabs { open_tab }
import ../helpers { FakeSpeaker, who_shows }
import ../samples { known_link }
import ../sound/speaker { Speaker }

with test_tabs, Speaker = FakeSpeaker {}

test "a choice of shoes or floor plays whoever was heard last, and lasts until Family is left" {
  tab = open_tab("/#{known_link}")
  tab.click("Clogs")
  expect who_shows(tab) == "gran" and tab.is_visible("Clogs on bare wood")
  expect tab.is_disabled("You've met 1 of 4")
  tab.click("Listen to Otis")
  expect who_shows(tab) == "father" and tab.is_visible("Clogs on bare wood")
  tab.click("Carpet")
  expect who_shows(tab) == "father" and tab.is_visible("Clogs on carpet")

  for name in ["Listen to Ada", "Listen to Pip", "Mon", "Family", "Listen to Otis"] {
    tab.click(name)
  }

  expect tab.is_visible("Boots on bare wood")
}
