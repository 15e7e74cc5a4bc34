// Copying a link to a family, and opening one.
import json
import test_tabs { BrowserTab, css, open_blank_tab, open_tab, wait }
import ./game { Game }
import ./helpers {
  FakeSpeaker, begin_lesson, game_after, known_game, meet_everyone, open_with, play, play_rounds,
  saved_game,
}
import ./sound/speaker { Speaker }

with test_tabs, Speaker = FakeSpeaker {}

const copy_button = "Copy a link to this family"
const okafors = "#okafor-830080165195-610040085065-720000125130-500120045000"

data RefusingCopier {}

RefusingCopier is Copier {
  fn put(self, text: Str) -> Copier.put { :refused }
}

fn copy_link(tab: BrowserTab) -> Text {
  tab.click(copy_button)
  expect tab.is_visible("Link copied.") and tab.count(css(".address")) == 0
  tab.copied() else panic("nothing was copied")
}

// A tab opens an address that has no scheme or host.
fn on_this_site(whole: Str) -> Text {
  ("http" | "https", some(rest)) = whole.cut_text("://") else panic("{whole} has no scheme")
  "/{rest.cut('/').1 else panic("{whole} has no path")}"
}

test "the link is the page's address, wherever that is, and then the family" {
  address = each("/", "/index.html", "/games/dog%20days/?class=4b&term=2")
  tab = open_with(known_game())
  tab.visit(address)
  expect on_this_site(copy_link(tab)) == "{address}{okafors}" and tab.address() == address
}

test "the link is the same before and after playing, and copying it changes nothing" {
  set_time_limit(120s)
  tab = open_tab("/")
  tab.set_frame_rate(1)
  first = copy_link(tab)
  expect tab.stored_keys(:local).is_empty() and tab.is_disabled("You've met 0 of 4")

  for name in ["Nana Bea", "Ada", "Otis", "Pip"] { tab.click("Listen to {name}") }
  play(tab, :monday, visit => visit.right_answer())
  begin_lesson(tab, "pace")
  play_rounds(tab, 10)
  tab.click("Family")
  before = tab.stored(:local, "footsteps")
  expect copy_link(tab) == first and tab.stored(:local, "footsteps") == before

  tab.click("Week")
  expect tab.texts(css(".evenings strong")) == ["12/12", "–", "–", "–", "–"]
  tab.click("Practice")
  expect tab.texts(css(".marks"))[0] == "Latest 6, best 6 Passed"
}

test "a link that the browser won't copy is shown whole, and fits a phone"
    with Copier = RefusingCopier {} {
  set_time_limit(120s)
  tab = open_with(known_game())
  tab.resize(320, 640)
  tab.click(copy_button)
  expect not tab.is_visible("Link copied.")
  expect tab.texts(css(".address")).map(shown => on_this_site(shown)) == ["/{okafors}"]
  expect not tab.overflows_horizontally(css("html"))
  expect not tab.overflows_horizontally(css(".address"))
  (box, scene) = (tab.bounding_box(css(".address")), tab.bounding_box(css(".scene")))
  expect box.y >= scene.y + scene.height and box.y + box.height <= 640.0
}

test "a link that's shown goes when the family changes" with Copier = RefusingCopier {} {
  tab = open_with(known_game())
  tab.click(copy_button)
  expect tab.count(css(".address")) == 1
  tab.store(:local, "footsteps", json.encode(game_after(:okafor, 0)))
  expect tab.count(css(".address")) == 0
}
