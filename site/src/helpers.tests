// What the page tests share: a speaker to listen to, and ways to play and to read the drawings.
import json
import test_tabs { BrowserTab, css, open_blank_tab, open_tab, wait }
import ./evening { Evening }
import ./gait { Gait, Trait }
import ./game { Game }
import ./household { Family, Member }
import ./round { Place }
import ./samples { game_after, game_retrying }
import ./sound/speaker { Speaker }
import ./visit { Answer, Visit }

pub data FakeSpeaker { heard: List<F32> = [], is_broken: Bool = false }

pub FakeSpeaker is Speaker {
  fn play(edit self, samples: [F32]) -> Bool {
    @heard = samples
    not @is_broken
  }

  fn hush(edit self) { @heard = [] }
}

fn number_at(tab: BrowserTab, selector: Str, attribute: Str) -> Int {
  tab.attribute(css(selector), attribute)?.to_int() else panic("{selector} has no {attribute}")
}

// Measures a walk from the marks in a drawing, which come in threes: scuff, heel and toe.
pub fn drawn_gait(tab: BrowserTab, drawing: Str) -> Gait {
  heels = [2, 5, 8].map(mark => number_at(tab, "{drawing} g rect:nth-child({mark})", "x"))
  pace = (heels[2] - heels[0]) / 2
  Gait {
    pace,
    unevenness: heels[1] - heels[0] - pace,
    roll: number_at(tab, "{drawing} g rect:nth-child(3)", "x") - heels[0],
    scuff: number_at(tab, "{drawing} g rect:nth-child(1)", "width"),
  }
}

pub fn mood(tab: BrowserTab) -> Text { tab.attribute(css(".dog"), "data-mood") else "" }

pub fn who_shows(tab: BrowserTab) -> Text {
  if tab.count(css(".scene .person")) == 0 { return "nobody" }
  tab.attribute(css(".scene .person"), "data-role") else ""
}

pub fn saved_game(tab: BrowserTab) -> Game {
  json.try_decode<Game>(tab.stored(:local, "footsteps") else "") else panic("no game is saved")
}

pub fn visits_on(tab: BrowserTab, evening: Evening) -> List<Visit> {
  saved_game(tab).block(evening)?.visits else panic("{evening.day} hasn't begun")
}

pub fn open_with_text(saved: Str) -> BrowserTab {
  tab = open_blank_tab()
  tab.store(:local, "footsteps", saved)
  tab.visit("/")
  tab
}

pub fn open_with(game: Game) -> BrowserTab {
  tab = open_with_text(json.encode(game))
  tab.set_frame_rate(4)
  tab
}

pub fn meet_everyone() -> BrowserTab {
  tab = open_tab("/")
  tab.set_frame_rate(4)
  for name in ["Nana Bea", "Ada", "Otis", "Pip"] { tab.click("Listen to {name}") }
  tab
}

pub fn begin(tab: BrowserTab, evening: Evening) -> List<Visit> {
  tab.click(evening.day.first_bytes(3))
  tab.click("Prick up your ears")
  visits_on(tab, evening)
}

pub table button_for(answer: Answer) -> Str {
  :name(:gran)   => "Nana Bea"
  :name(:mother) => "Ada"
  :name(:father) => "Otis"
  :name(:child)  => "Pip"
  :bark          => "Bark at a stranger"
}

// Listens for a moment and answers, and then looks at the outcome for a moment.
pub fn give(tab: BrowserTab, answer: Answer) {
  wait(500ms)
  tab.click(button_for(answer))
  wait(500ms)
}

pub fn go_on(tab: BrowserTab) { tab.click(css(".panel .primary")) }

// Plays a whole evening, with `decide` giving the answer to each visit, and opens its results.
pub fn play(tab: BrowserTab, evening: Evening, decide: fn(Visit) -> Answer) {
  for visit in begin(tab, evening) {
    give(tab, decide(visit))
    go_on(tab)
  }
}

// Expects `kinds` different values, each within four standard deviations of an equal share.
pub fn expect_even<T: Key + Copy + Owned>(values: [T], kinds: Int) {
  var times_seen = Map<T, Int>()
  for value in values { times_seen.get_or_insert(value, 0) += 1 }
  expect times_seen.size == kinds

  share = F64(values.size) / F64(kinds)
  for _, times in times_seen { expect (F64(times) - share).abs() < 4.0 * share.sqrt() }
}

// Opens a lesson with the sound shown, which is how a test tells its walks apart.
pub fn begin_lesson(tab: BrowserTab, name: Str) {
  tab.click("Practice")
  tab.click("Practice {name}")
  if not tab.is_checked("Show the sound") { tab.click("Show the sound") }
}

pub fn member_asked_for(tab: BrowserTab) -> Member {
  family = saved_game(tab).household.family
  question = tab.texts(css(".panel h3"))
  Member.all.first_where(member => question == ["Which was {family.name_of(member)}?"])
    else panic("nobody is asked for")
}

// Works out the answer from the drawing of a round's first walk, which has to be playing.
pub fn members_place(tab: BrowserTab) -> Place {
  own = saved_game(tab).household.gait_of(member_asked_for(tab))
  if drawn_gait(tab, ".trace") == own { :first } else { :second }
}

pub fn answer_round(tab: BrowserTab, is_right: Bool) {
  place = members_place(tab)
  wait(500ms)
  tab.click("The {if is_right { place.name } else { place.other().name }}")
}

// Answers a lesson's first few rounds, and goes on from each. `wrong` counts from 1.
pub fn play_rounds(tab: BrowserTab, count: Int, wrong: [Int] = []) {
  for number in 1..=count {
    answer_round(tab, not wrong.has(number))
    wait(500ms)
    go_on(tab)
  }
}

// Every panel, with the saved game and the presses that lead to it.
pub fn places() -> List<(Game, List<Str>)> {
  [
    (Game(:okafor, 0), []),
    (game_after(:okafor, 1), ["Tue"]),
    (game_after(:okafor, 1), ["Mon"]),
    (game_after(:okafor, 1), ["Mon", "Carry on from walk 2"]),
    (game_after(:okafor, 1), ["Mon", "Carry on from walk 2", "Pip"]),
    (game_after(:okafor, 12), ["Mon"]),
    (game_after(:okafor, 12), ["Week"]),
    (game_retrying(0), ["Mon"]),
    (game_retrying(11), ["Mon", "Carry on from walk 12"]),
    (game_after(:okafor, 1), ["Practice"]),
    (game_after(:okafor, 1), ["Practice", "Practice pace"]),
    (game_after(:okafor, 1), ["Practice", "Practice pace", "The first"]),
  ]
}

pub fn go_to(tab: BrowserTab, game: Game, presses: [Str]) {
  tab.store(:local, "footsteps", json.encode(game))
  tab.visit("/")
  tab.set_frame_rate(1)
  for name in presses {
    tab.click(name)
    wait(600ms)
  }
}

// Returns false if the screen has fewer controls than that.
pub fn focus_control(tab: BrowserTab, number: Int) -> Bool {
  tab.focus(css("[role=tab][aria-selected=true]"))
  for _ in 0..number { tab.press("tab") }
  tab.count(css("main :focus")) == 1
}

// Runs the test once for each of the choices, however many there come to be.
pub fn each_of<T: Copy>(choices: [T]) -> T { choices[each(0..choices.size)] }
