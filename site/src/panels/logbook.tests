import test_tabs { css }
import ../helpers { FakeSpeaker, open_with }
import ../samples { whole_week }
import ../sound/speaker { Speaker }

with test_tabs, Speaker = FakeSpeaker {}

test "a logbook that's sorted by who it was keeps each walk's number and sound" {
  tab = open_with(whole_week())
  tab.click("Fri")
  (numbers, names) = (css("tbody td:nth-child(1)"), css("tbody td:nth-child(2)"))
  walkers = tab.texts(names)
  tab.click("Hear walk 7")
  seventh = copy Speaker.heard
  tab.click("Hear walk 1")
  expect Speaker.heard != seventh

  tab.click(css("th button", showing: "Who it was"))
  expect tab.texts(names) == ["A stranger", "Ada", "Nana Bea", "Otis", "Pip"].flat_map(
    name => walkers.filter(walker => walker == name)
  )
  expect tab.texts(numbers).map(number => walkers[(number.to_int() else panic("no number")) - 1])
    == tab.texts(names)
  tab.click("Hear walk 7")
  expect Speaker.heard == seventh
}
