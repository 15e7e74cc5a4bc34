// Copying a link to a family, and opening one.
import json
import test_tabs { BrowserTab, css, open_blank_tab, open_tab, wait }
import ./game { Game }
import ./helpers { FakeSpeaker, begin_lesson, drawn_gait, open_with, play, play_rounds, saved_game }
import ./link
import ./phones { narrow }
import ./samples {
  damaged_save, game_after, game_retrying, known_gaits, known_game, known_household, known_link,
  lesson_taken,
}
import ./sound/speaker { Speaker }

with test_tabs, Speaker = FakeSpeaker {}

const copy_button = "Copy a link to this family"
const okafors = "#{known_link}"
const tanakas = "#tanaka-500000045195-610040085130-720080125065-830120165000"
const morenos = "#moreno-720120085000-830000165065-500040125195-610080045130"
const unreadable = "That link couldn't be read."

data RefusingCopier {}

RefusingCopier is Copier {
  fn put(self, text: Str) -> Copier.put { :refused }
}

// Presses the button, and gives the link as a tab can open it. If the browser refuses to copy, the
// link has to be shown instead.
fn copy_link(tab: BrowserTab, is_refused: Bool = false) -> Text {
  tab.click(copy_button)
  shown = tab.texts(css(".address"))
  expect tab.is_visible("Link copied.") == not is_refused
  expect shown.size == if is_refused { 1 } else { 0 }
  on_this_site(if is_refused { shown[0] } else { tab.copied() else panic("nothing was copied") })
}

// A tab opens an address that has no scheme or host.
fn on_this_site(whole: Str) -> Text {
  ("http" | "https", some(rest)) = whole.cut_text("://") else panic("{whole} has no scheme")
  "/{rest.cut('/').1 else panic("{whole} has no path")}"
}

// A page test has the site's files only at the top, so test/folder.mjs tries folders.
test "the link is the page's address, wherever that is, and then the family" {
  address = each("/", "/index.html", "/?class=4b&term=2", `/?folder=a\b`)
  tab = open_with(known_game())
  tab.visit(address)
  expect copy_link(tab) == "{address}{okafors}" and tab.address() == address

  friend = open_tab("{address}{okafors}", browser: "friend")
  expect saved_game(friend).household == known_household() and friend.address() == address
}

fn expect_first_link_kept(is_refused: Bool) {
  tab = open_tab("/")
  walks = tab.texts(css(".member small"))
  sent = copy_link(tab, is_refused)
  tab.reload()
  expect tab.texts(css(".member small")) == walks and tab.is_disabled("You've met 0 of 4")
  expect copy_link(tab, is_refused) == sent

  tab.visit("/{tanakas}")
  wait(1s)
  expect tab.is_visible("Go to live with the Tanakas?")
}

test "copying a link on a first visit saves its family, so another link asks first" {
  expect_first_link_kept(is_refused: false)
}

test "being shown a link on a first visit saves its family, so another link asks first"
    with Copier = RefusingCopier {} {
  expect_first_link_kept(is_refused: true)
}

// The tab shows one thing, and the browser has since come to hold another, which it may have
// missed.
fn expect_sender_keeps_family(is_refused: Bool) {
  tab = if each(none, some(played_game())) is some(game) { open_with(game) } else { open_tab("/") }
  game = each(none, some(Game(:moreno, 1)), some(played_game()), some(game_after(:okafor, 1)))
  saved = if game is some(it) {
    some(json.encode(it))
  } else {
    each(none, some(Text(damaged_save)))
  }

  tab.store(:local, "footsteps", saved, is_heard: each(true, false))
  shown = tab.texts(css(".member small"))
  sent = copy_link(tab, is_refused)
  if game is none {
    expect tab.texts(css(".member small")) == shown
  } else {
    expect tab.stored(:local, "footsteps") == saved
  }

  expect sent == "/#{link.write(saved_game(tab).household)}"
  if saved == damaged_save {
    expect tab.stored(:local, "footsteps.unread") == damaged_save
  }
}

test "whatever a tab shows, the family that it copies is saved, and no saved game changes" {
  expect_sender_keeps_family(is_refused: false)
}

test "the family of a link that's only shown is saved, and no saved game changes"
    with Copier = RefusingCopier {} {
  expect_sender_keeps_family(is_refused: true)
}

test "copying doesn't interrupt the walk that's playing" {
  tab = open_with(known_game())
  tab.click("Listen to Pip")
  tab.click(copy_button)
  expect not Speaker.heard.is_empty()
}

test "a browser that won't save still gives the link, and saves its family once it can" {
  tab = open_tab("/")
  tab.set_storage_full(true)
  met = each(0, 1)
  if met == 1 { tab.click("Listen to Pip") }
  sent = copy_link(tab)
  expect tab.stored_keys(:local).is_empty()

  tab.set_storage_full(false)
  expect copy_link(tab) == sent
  tab.reload()
  expect tab.is_disabled("You've met {met} of 4") and copy_link(tab) == sent
}

test "the link is the same before and after playing, and copying it changes no saved game" {
  set_time_limit(120s)
  tab = open_tab("/")
  tab.set_frame_rate(1)
  first = copy_link(tab)
  expect saved_game(tab).is_untouched() and tab.is_disabled("You've met 0 of 4")

  for name in ["Nana Bea", "Ada", "Otis", "Pip"] { tab.click("Listen to {name}") }
  play(tab, :monday, visit => visit.right_answer())
  begin_lesson(tab, "pace")
  play_rounds(tab, 10)
  tab.click("Family")
  before = tab.stored(:local, "footsteps")
  expect copy_link(tab) == first and tab.stored(:local, "footsteps") == before

  tab.click("Week")
  expect tab.texts(css(".evenings strong")) == ["12/12", "–", "–", "–", "–"]
  tab.click("Practice")
  expect tab.texts(css(".marks"))[0] == "Latest 6, best 6 Passed"
}

test "a link that the browser won't copy is shown whole, and fits a phone"
    with Copier = RefusingCopier {} {
  set_time_limit(120s)
  tab = narrow.open(known_game())
  expect copy_link(tab, is_refused: true) == "/{okafors}"
  expect not tab.overflows_horizontally(css("html"))
  expect not tab.overflows_horizontally(css(".address"))
  narrow.expect_in_view(tab, css(".address"))
}

test "a link that's shown goes when the family changes" with Copier = RefusingCopier {} {
  tab = open_with(known_game())
  tab.click(copy_button)
  expect tab.count(css(".address")) == 1
  tab.store(:local, "footsteps", json.encode(game_after(:okafor, 0)))
  expect tab.count(css(".address")) == 0
}

test "a friend gets the same four walks, and nothing else of the sender's game" {
  var game = known_game()
  game.begin(:monday, 1)
  friend = open_tab(copy_link(open_with(game)), browser: "friend")
  expect friend.is_visible("Meet the Okafors") and friend.is_disabled("You've met 0 of 4")
  for name in ["Mon", "Tue", "Wed", "Thu", "Fri", "Week", "Practice"] {
    expect friend.is_disabled(name)
  }

  expect saved_game(friend).is_untouched() and friend.count(css("dialog")) == 0
  for i, name in ["Nana Bea", "Ada", "Otis", "Pip"] {
    friend.click("Listen to {name}")
    expect drawn_gait(friend, ".trace") == known_gaits[i]
  }
}

test "a link leaves the address bar, and its game is saved and goes on as usual" {
  tab = open_tab("/{tanakas}")
  tab.click("Listen to Emi")
  expect tab.address() == "/"
  tab.reload()
  expect tab.is_visible("Meet the Tanakas") and tab.is_disabled("You've met 1 of 4")
  expect copy_link(tab) == "/{tanakas}"

  for name in ["Obaachan", "Ren", "Kiko"] { tab.click("Listen to {name}") }
  for name in ["Week", "Meet a new family", "Move house"] { tab.click(name) }
  tab.reload()
  expect tab.is_visible("Meet the Okafors")
}

test "a link's family is kept before anyone is met, and gives the same link again" {
  tab = open_tab("/{morenos}")
  if each(true, false) { tab.reload() }
  expect tab.is_visible("Meet the Morenos") and copy_link(tab) == "/{morenos}"
}

test "a link to the family that a first visit shows saves it" {
  tab = open_tab("/")
  own = copy_link(tab)
  tab.store(:local, "footsteps", none)
  tab.visit(own)
  expect "/#{link.write(saved_game(tab).household)}" == own
}

test "a link can be pasted into an open tab, and Back doesn't open it again" {
  (tab, other) = (open_tab("/"), open_tab("/"))
  tab.visit("/{tanakas}")
  expect tab.is_visible("Meet the Tanakas") and other.is_visible("Meet the Tanakas")
  tab.click("Listen to Emi")
  tab.back()
  tab.forward()
  wait(1s)
  expect tab.address() == "/" and tab.is_disabled("You've met 1 of 4")
  expect tab.count(css("dialog, .toast")) == 0
}

test "a link that can't be read says so, and leaves a first visit as it is" {
  extra = each(tanakas[..tanakas.size - 1], "#tanaka", "#", "#%zz", "#smith{tanakas[7..]}"[..])
  tab = open_tab("/{extra}")
  wait(1s)
  expect tab.is_visible(unreadable) and tab.is_visible("Meet the Okafors")
  expect tab.address() == "/" and tab.stored_keys(:local).is_empty()

  tab.visit("/{tanakas}")
  expect tab.is_visible("Meet the Tanakas") and not tab.is_visible(unreadable)
}

test "a link that can't be read leaves a game where it was, each time that it's pasted" {
  game = game_after(:okafor, 12)
  tab = open_with(game)
  tab.click("Mon")
  for _ in 0..2 {
    tab.visit("/#tanaka")
    wait(1s)
    expect tab.is_visible(unreadable) and tab.is_visible("Monday, walk by walk")
    expect saved_game(tab) == game and tab.address() == "/"
    tab.click("OK")
  }
}

test "a link doesn't hide that the saved game was damaged" {
  tab = open_blank_tab()
  tab.store(:local, "footsteps", damaged_save)
  if each(true, false) {
    tab.visit("/")
    wait(1s)
  }

  tab.visit("/{tanakas}")
  wait(1m)
  expect tab.is_visible("Meet the Tanakas") and tab.count(css(".toast")) == 1
  expect tab.is_visible("Your saved game couldn't be read, so this is a new one.")
  expect tab.stored(:local, "footsteps.unread") == damaged_save
}

// Opens a link in a new tab, or pastes it into one that's open, in a browser that has this game.
fn open_over(game: Game, extra: Str, is_pasted: Bool) -> BrowserTab {
  first = open_with(game)
  tab = if is_pasted { first } else { open_blank_tab() }
  tab.visit("/{extra}")
  wait(1s)
  tab
}

// It has a result, a new try and a lesson's score.
fn played_game() -> Game {
  var game = game_retrying(3)
  game.record(lesson_taken(game, :pace, []))
  game
}

test "a link asks before it replaces a saved game, and a yes starts afresh with its family" {
  game = each(played_game(), Game(:lindqvist, 1))
  tab = open_over(game, tanakas, each(true, false))
  expect tab.is_visible("Go to live with the Tanakas?") and tab.address() == "/"
  expect tab.has_text(css("dialog"), "results and your lesson scores will be forgotten")
  expect saved_game(tab) == game and not tab.has_text(css("dialog"), "the same names")

  tab.click("Move house")
  expect tab.is_visible("Meet the Tanakas") and tab.is_disabled("You've met 0 of 4")
  expect saved_game(tab).is_untouched() and copy_link(tab) == "/{tanakas}"
}

test "without a yes, a link leaves the game as it was, and isn't asked about again" {
  tab = open_over(played_game(), tanakas, each(true, false))
  expect tab.count(css("dialog")) == 1
  match each("cancel", "escape", "reload") {
    "cancel" => tab.click("Cancel")
    "escape" => tab.press("escape")
    else => tab.reload()
  }

  wait(1s)
  expect tab.count(css("dialog")) == 0 and tab.is_visible("Meet the Okafors")
  expect saved_game(tab) == played_game()
}

test "a link to other Okafors asks too, and says that they aren't the same" {
  tab = open_over(played_game(), okafors, each(true, false))
  expect tab.has_text(css("dialog"), "the same names as your family, but they walk differently")
  tab.click("Move house")
  expect saved_game(tab) == Game.living_with(known_household())
}

test "a link to the family that the dog lives with keeps her game" {
  tab = open_with(played_game())
  own = copy_link(tab)
  tab.click("Week")
  tab.visit(own)
  wait(1s)
  expect tab.is_visible("You already live with the Okafors.") and tab.is_visible("Meet the Okafors")
  expect tab.count(css("dialog")) == 0 and saved_game(tab) == played_game()
}

test "a lesson outlasts a link that's refused, and is dropped by a link to its own family" {
  tab = open_with(known_game())
  begin_lesson(tab, "pace")
  play_rounds(tab, 2)
  tab.visit("/{tanakas}")
  wait(1s)
  tab.click("Cancel")
  expect tab.is_visible("Round 3 of 10: Medium")

  tab.visit("/{okafors}")
  wait(1s)
  expect tab.is_visible("Meet the Okafors") and tab.is_visible("You already live with the Okafors.")
  tab.click("Practice")
  expect tab.count(css(".marks", text: "No score yet")) == 4
}

test "a stale tab asks about the game that's saved, whatever it was showing" {
  tab = open_tab(each("/", "/{tanakas}"[..]))
  tab.store(:local, "footsteps", json.encode(played_game()), is_heard: false)
  tab.visit("/{tanakas}")
  wait(1s)
  expect tab.is_visible("Go to live with the Tanakas?") and saved_game(tab) == played_game()
  tab.click("Move house")
  expect saved_game(tab).household.family == :tanaka
}

test "a yes to a link doesn't cover what another tab has played since it was asked" {
  tab = open_over(game_after(:okafor, 11), tanakas, true)
  is_heard = each(true, false)
  tab.store(:local, "footsteps", json.encode(played_game()), is_heard: is_heard)
  if not is_heard { tab.click("Move house") }
  expect tab.count(css("dialog")) == 0 and saved_game(tab) == played_game()
}

test "a link takes the place of a question that's waiting" {
  tab = open_with(played_game())
  if each(true, false) {
    for name in ["Week", "Meet a new family"] { tab.click(name) }
  } else {
    tab.visit("/{morenos}")
    wait(1s)
  }

  tab.visit("/{tanakas}")
  wait(1s)
  expect tab.texts(css("dialog h2")) == ["Go to live with the Tanakas?"]
  tab.click("Move house")
  expect tab.count(css("dialog")) == 0 and saved_game(tab).household.family == :tanaka
}

test "a link works in a browser that can't save, and still asks before it ends a game there" {
  tab = open_blank_tab()
  tab.set_storage_full(true)
  tab.visit("/{tanakas}")
  tab.click("Listen to Emi")
  tab.visit("/{morenos}")
  wait(1s)
  tab.click("Cancel")
  expect tab.is_visible("Meet the Tanakas") and tab.is_disabled("You've met 1 of 4")
}
