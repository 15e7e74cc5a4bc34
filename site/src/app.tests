import test_tabs { css, open_tab }

with test_tabs

test "the dog is dozing when the page opens" {
  tab = open_tab("/")
  expect tab.attribute(css(".dog"), "data-mood") == "dozing"
}
