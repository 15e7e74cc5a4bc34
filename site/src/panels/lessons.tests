import test_tabs { BrowserTab, becomes_true, css, open_tab, wait }
import ../gait { Gait }
import ../helpers {
  FakeSpeaker, answer_round, begin_lesson, drawn_gait, each_of, go_on, member_asked_for,
  members_place, mood, open_with, play_rounds, who_shows,
}
import ../samples { known_game, known_household }
import ../setting { Bag, Floor, Setting, Shoes }
import ../sound/dog_sounds
import ../sound/footsteps
import ../sound/speaker { Speaker }

with test_tabs, Speaker = FakeSpeaker {}

fn in_a_lesson(name: Str) -> BrowserTab {
  tab = open_with(known_game())
  begin_lesson(tab, name)
  tab
}

fn status(tab: BrowserTab) -> Text { tab.texts(css(".playing")).join("") }

// Reads the setting from the caption under the scene.
fn setting_heard(tab: BrowserTab) -> Setting {
  caption = tab.texts(css(".caption"))
  for shoes in Shoes.all {
    for floor in Floor.all {
      for bag in Bag.all {
        setting = Setting { shoes, floor, bag }
        if caption == ["You hear {setting.noise()}"] { return setting }
      }
    }
  }

  panic("no setting is described")
}

test "Practice is shut until the family has been met, and then has a lesson for each trait" {
  tab = open_tab("/")
  for name in ["Nana Bea", "Ada", "Otis", "Pip"] {
    expect tab.is_disabled("Practice")
    tab.click("Listen to {name}")
  }

  tab.click("Practice")
  expect tab.texts(css(".lesson strong")) == ["Pace", "Unevenness", "Heel to toe", "Scuff"]
  for i, words in ["one heel follows", "late right foot", "the toe takes", "the sole drags"] {
    expect tab.has_text(css(".lesson:nth-child({i + 1})"), words)
  }
}

test "a round plays two whole walks in the dark, which differ only in the lesson's trait" {
  set_time_limit(120s)
  (name, gaps) = each(
    ("pace", [220, 0, 0, 0]),
    ("unevenness", [0, 80, 0, 0]),
    ("heel to toe", [0, 0, 80, 0]),
    ("scuff", [0, 0, 0, 130]),
  )
  tab = in_a_lesson(name)
  (member, setting, first) = (member_asked_for(tab), setting_heard(tab), drawn_gait(tab, ".trace"))
  expect Speaker.heard == footsteps.render(first, setting).samples
  expect status(tab) == "The first walk is playing…"
  expect tab.name_of(css(".choice.current")) == "The first"

  wait(Duration.from_ms(footsteps.walk_length(first)))
  expect Speaker.heard == footsteps.render(first, setting).samples
  wait(1s)
  second = drawn_gait(tab, ".trace")
  expect Speaker.heard == footsteps.render(second, setting).samples
  expect status(tab) == "The second walk is playing…" and setting_heard(tab) == setting
  expect tab.name_of(css(".choice.current")) == "The second"
  expect who_shows(tab) == "nobody" and tab.count(css(".scene .lit")) == 0

  expect Trait.all.map(quality => (first.get(quality) - second.get(quality)).abs()) == gaps
  expect [first, second].has(known_household().gait_of(member))
  expect setting.shoes != member.usual_shoes
  wait(20s)
  expect status(tab) == "That was the second walk." and tab.count(css(".choice.current")) == 0
}

test "a replay or the member's own walk takes the pair's place, and isn't cut off by the second" {
  tab = in_a_lesson("pace")
  (member, first) = (member_asked_for(tab), copy Speaker.heard)
  tab.click("Replay first")
  wait(20s)
  expect Speaker.heard == first and status(tab) == "That was the first walk."
  tab.click("Replay second")
  second = copy Speaker.heard
  expect second != first and status(tab) == "The second walk is playing…"
  tab.click("Replay both")
  expect Speaker.heard == first and becomes_true(20s, () => Speaker.heard == second)

  home = known_household()
  tab.click("Replay both")
  tab.click("Hear {home.name_of(member)}")
  wait(20s)
  usual = Setting { shoes: member.usual_shoes, floor: :wood, bag: :nothing }
  expect Speaker.heard == footsteps.render(home.gait_of(member), usual).samples
  expect who_shows(tab) == member.name and tab.count(css(".choice.current")) == 0
  tab.click("Replay second")
  expect Speaker.heard == second and who_shows(tab) == "nobody"
}

test "until the answer, the page reads the same whichever walk is the member's" {
  set_time_limit(120s)
  tab = in_a_lesson("scuff")
  var screens = Set<List<Text>>(), places = Set<Place>()
  for _ in 0..8 {
    name = known_household().name_of(member_asked_for(tab)) + ""
    places.add(members_place(tab))
    tab.click("Show the sound")
    var seen = List<Text>()
    for replay in ["Replay first", "Replay second"] {
      tab.click(replay)
      seen.push(tab.screen().replace(name, "Somebody"))
      expect mood(tab) == "listening" and tab.count(css(".scene :is(.lit, .person), .trace")) == 0
    }

    screens.add(seen)
    tab.click("Leave this lesson")
    begin_lesson(tab, "scuff")
  }

  expect places.size == 2 and screens.size == 1
}

test "the light shows who was chosen, and both walks are explained, drawn and replayed" {
  set_time_limit(120s)
  tab = in_a_lesson("scuff")
  home = known_household()
  for is_right in [true, false, false, true] {
    (member, place, setting) = (member_asked_for(tab), members_place(tab), setting_heard(tab))
    (name, own) = (home.name_of(member), home.gait_of(member))
    answer_round(tab, is_right)
    wait(20s)
    expect (mood(tab), who_shows(tab))
      == if is_right { ("thump", member.name) } else { ("startled", "stranger") }
    expect Speaker.heard == dog_sounds.render(if is_right { :thump } else { :startled }).samples

    (scuff, way) = if own.scuff < 130 {
      (own.scuff + 130, "more")
    } else {
      (own.scuff - 130, "less")
    }

    order = if place == :first {
      "first, and the stranger was second"
    } else {
      "second, and the stranger was first"
    }

    expect tab.texts(css(".outcome p")) == [
      "{name} was {order}. The stranger walks like {name}, but with {way} of a scuff: {scuff} ms to {name}'s {own.scuff}.",
    ]

    for walk in Place.all {
      gait = if walk == place { own } else { Gait { ..own, scuff } }
      expect drawn_gait(tab, ".walk:nth-child({Int(walk) + 1}) .signature") == gait
      tab.click("{if walk == place { name } else { "A stranger" }}, the {walk.name} walk")
      expect Speaker.heard == footsteps.render(gait, setting).samples
      expect who_shows(tab) == if walk == place { member.name } else { "stranger" }
    }

    go_on(tab)
  }
}

test "each round shows its level, and the end shows the score, the pass and every round" {
  set_time_limit(120s)
  (e, m, h) = ("Easy", "Medium", "Hard")
  lessons: List<(List<Int>, [Str; 10], Int, Str)> = [
    ([], [e, e, m, m, h, h, h, h, h, h], 6, "You passed. Good dog!"),
    ([5], [e, e, m, m, h, m, m, h, h, h], 3, "You passed. Good dog!"),
    ([2, 6], [e, e, e, e, m, m, e, e, m, m], 0, "You didn't pass this time."),
  ]
  (wrong, levels, score, verdict) = each_of(lessons)
  tab = in_a_lesson("unevenness")
  var rounds = List<Text>()
  for i, level in levels {
    expect tab.is_visible("Round {i + 1} of 10: {level}")
    answer_round(tab, not wrong.has(i + 1))
    wait(500ms)
    expect tab.is_visible("Round {i + 1} of 10: {level}")
    rounds.push("{i + 1} {level} {if wrong.has(i + 1) { "Wrong" } else { "Right" }}")
    go_on(tab)
  }

  expect tab.is_visible("You scored {score} of 6.") and tab.is_visible(verdict)
  expect tab.texts(css(".rounds li")) == rounds and tab.count(css(".stairwell.lit")) == 1

  // The second half of a double click on the way here mustn't skip the score.
  for name in ["All lessons", "Try it again"] { tab.click(name) }
  wait(1s)
  tab.click("Try it again")
  expect tab.is_visible("Round 1 of 10: Easy")
}

test "the second half of a double click neither skips a round's outcome nor answers the next" {
  tab = in_a_lesson("pace")
  tab.click("The first")
  expect tab.count(css(".outcome")) == 0
  answer_round(tab, true)
  tab.click("Next round")
  wait(1s)
  tab.click("Next round")
  tab.click("The first")
  expect tab.is_visible("Round 2 of 10: Easy") and tab.count(css(".outcome")) == 0
}

test "leaving a lesson silences it and drops it" {
  tab = in_a_lesson("pace")
  play_rounds(tab, 2)
  tab.click(each("Leave this lesson", "Family", "Mon"))
  wait(20s)
  expect Speaker.heard.is_empty()
  begin_lesson(tab, "pace")
  expect tab.is_visible("Round 1 of 10: Easy")
}

test "a lesson can be left at once, but never by the second half of a double click" {
  tab = open_with(known_game())
  for name in ["Practice", "Practice pace"] { tab.click(name) }
  if each(true, false) {
    wait(2s)
    tab.fire_event("Leave this lesson", "click", detail: "2")
    expect tab.is_visible("Round 1 of 10: Easy")
  }

  tab.click("Leave this lesson")
  expect tab.is_visible("Practice one thing")
}
