// What the page says when the saved game can't be read.
import test_tabs { BrowserTab, css, open_blank_tab, open_tab, wait }
import ./helpers { FakeSpeaker, give, meet_everyone, open_with_text, saved_game, visits_on }
import ./samples { damaged_save, first_release_save, old_mix_save }
import ./sound/speaker { Speaker }

with test_tabs, Speaker = FakeSpeaker {}

const message = "Your saved game couldn't be read, so this is a new one."

fn is_told(tab: BrowserTab) -> Bool {
  wait(1s)
  tab.has_text(css("body"), message)
}

test "a damaged save gives a new game" {
  tab = meet_everyone()
  tab.store(:local, "footsteps", damaged_save)
  tab.reload()
  tab.click("Listen to Pip")
  expect tab.is_disabled("You've met 1 of 4")
}

test "a damaged save's message stays until the new game is saved, and its text is set aside" {
  saved = each(damaged_save, "null", old_mix_save.replace(`"pace":830`, `"pace":831`)[..])
  tab = meet_everyone()
  tab.store(:local, "footsteps", saved, is_heard: false)
  tab.reload()
  wait(1m)
  expect is_told(tab) and tab.is_disabled("You've met 0 of 4")
  tab.click("Listen to Pip")
  expect not is_told(tab) and tab.is_disabled("You've met 1 of 4") and not Speaker.heard.is_empty()
  tab.reload()
  expect not is_told(tab) and tab.is_disabled("You've met 1 of 4")
  expect tab.stored(:local, "footsteps.unread") == saved
}

test "copying a link saves the new game, and so a damaged save's message goes" {
  tab = open_with_text(damaged_save)
  expect is_told(tab)
  tab.click("Copy a link to this family")
  expect not is_told(tab) and saved_game(tab).is_untouched()
  expect tab.stored(:local, "footsteps.unread") == damaged_save
}

test "a damaged save's message is added to a live region that's already on the page" {
  tab = open_with_text(damaged_save)
  expect tab.attribute(css(".toasts"), "aria-live") == "polite" and tab.count(css(".toast")) == 0
  expect is_told(tab) and tab.has_text(css(".toasts"), message)
}

test "dismissing a damaged save's message saves nothing" {
  tab = open_with_text(damaged_save)
  expect is_told(tab)
  tab.click(each("OK", "Dismiss"))
  expect not is_told(tab) and tab.stored(:local, "footsteps") == damaged_save
}

test "a damaged save's message goes when another tab saves a game, but not when a save fails" {
  tab = open_with_text(damaged_save)
  if each(true, false) {
    expect is_told(tab)
    open_tab("/").click("Listen to Pip")
    expect not is_told(tab)
  } else {
    tab.set_storage_full(true)
    tab.click("Listen to Pip")
    expect is_told(tab) and tab.stored(:local, "footsteps") == damaged_save
  }
}

test "a tab that's open when the save is damaged keeps its game, and doesn't call it a new one" {
  tab = open_with_text(old_mix_save)
  results = saved_game(tab).finished_attempts()
  tab.click("Tue")
  tab.store(:local, "footsteps", damaged_save, is_heard: each(true, false))
  expect not is_told(tab)
  tab.click("Prick up your ears")
  expect not is_told(tab) and saved_game(tab).finished_attempts() == results
  expect tab.stored(:local, "footsteps.unread") == damaged_save
}

test "a first visit and a good save aren't taken for a damaged one" {
  expect not is_told(open_tab("/"))
  tab = meet_everyone()
  tab.reload()
  expect not is_told(tab) and tab.is_visible("On to Monday evening")
  expect not is_told(open_with_text(old_mix_save))
}

test "the first release's game isn't taken for damaged, and carries on with its own walks" {
  tab = open_with_text(first_release_save)
  expect not is_told(tab)
  before = visits_on(tab, :monday)
  tab.click("Mon")
  expect tab.texts(css(".panel button")) == ["Carry on from walk 3"]
  tab.click("Carry on from walk 3")
  give(tab, :bark)
  expect tab.is_visible("Oh dear. You barked at Abuela.") and visits_on(tab, :monday) == before
}

test "a damaged save's message is in view and covers no control, on a phone too" {
  set_time_limit(120s)
  (width, height) = each((320, 640), (390, 800), (800, 360), (1280, 800))
  tab = open_with_text(damaged_save)
  tab.resize(width, height)
  expect is_told(tab)
  toast = tab.bounding_box(css(".toast"))
  expect toast.x >= 0.0 and toast.x + toast.width <= F64(width)
  expect toast.y >= 0.0 and toast.y + toast.height <= F64(height)
  expect not tab.bounding_boxes(css("main button, [role=tab]")).any(box => box.overlaps(toast))
}
