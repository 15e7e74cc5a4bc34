import test_tabs { css, open_tab, role, wait }
import ../helpers {
  FakeSpeaker, begin, button_for, drawn_gait, give, go_on, meet_everyone, mood, saved_game,
  visits_on, who_shows,
}
import ../lookalike
import ../sound/dog_sounds
import ../sound/footsteps
import ../sound/speaker { Speaker }

with test_tabs, Speaker = FakeSpeaker {}

test "the evenings are shut until all four have been met" {
  tab = open_tab("/")
  for name in ["Ada", "Ada", "Otis", "Pip"] { tab.click("Listen to {name}") }
  expect tab.is_disabled("You've met 3 of 4") and tab.is_disabled("Mon")
  expect tab.count(css(".badge")) == 1
  tab.click("Listen to Nana Bea")
  tab.click("On to Monday evening")
  expect tab.is_visible("A quiet night") and Speaker.heard.is_empty()
}

test "each walk is heard in the dark, and then the light shows who it was" {
  set_time_limit(120s)
  tab = meet_everyone()
  visits = begin(tab, :thursday)
  household = saved_game(tab).household
  for position, visit in visits {
    gait = visit.walker.gait(household)
    expect tab.is_visible("Walk {position + 1} of 12: who is it?")
    expect Speaker.heard == footsteps.render(gait, visit.setting).samples
    expect who_shows(tab) == "nobody" and tab.count(css(".trace")) == 0

    give(tab, visit.right_answer())
    expect who_shows(tab) == if visit.walker is :member(member) { member.name } else { "stranger" }
    expect mood(tab) == if visit.is_stranger() { "proud" } else { "thump" }
    expect tab.count(css(".room.open")) == if visit.is_stranger() { 0 } else { 1 }
    expect Speaker.heard
      == dog_sounds.render(if visit.is_stranger() { :proud } else { :thump }).samples
    expect drawn_gait(tab, ".walk:first-child .signature") == gait
    expect tab.count(css(".prints .right")) == position + 1
    go_on(tab)
  }
}

test "a mistake is named, and the two walks can be compared in the same shoes" {
  set_time_limit(120s)
  tab = meet_everyone()
  visits = begin(tab, :wednesday)
  household = saved_game(tab).household
  for visit in visits {
    walker = button_for(visit.right_answer())
    if walker == "Ada" {
      give(tab, :bark)
      expect tab.is_visible("Oh dear. You barked at Ada.") and mood(tab) == "sheepish"
      expect Speaker.heard == dog_sounds.render(:sheepish).samples
    } else {
      give(tab, :name(:mother))
      expect (tab.texts(css(".outcome h3")), mood(tab))
        == if visit.is_stranger() {
          (["That was a stranger, not Ada!"], "startled")
        } else {
          (["That was {walker}, not Ada."], "puzzled")
        }

      expect Speaker.heard
        == dog_sounds.render(if visit.is_stranger() { :startled } else { :puzzled }).samples
      expect tab.count(css(".room.open")) == if visit.is_stranger() { 0 } else { 1 }
      expect tab.has_text(css(".outcome"), "fooled") == (visit.setting.shoes == :heels)
      if visit.walker is :stranger(gait) {
        expect tab.has_text(css(".outcome"), words.giveaway(gait, household))
        closest = household.gait_of(lookalike.resemblance(gait, household).member)
        expect drawn_gait(tab, ".walk:nth-child(2) .signature") == closest
      }

      expect drawn_gait(tab, ".walk:last-child .signature") == household.gait_of(:mother)
      tab.click("Ada, in the same shoes")
      expect Speaker.heard == footsteps.render(household.gait_of(:mother), visit.setting).samples
    }

    expect tab.count(css(".prints .right")) == 0
    go_on(tab)
  }
}

test "a walk can be heard again, and sounds the same" {
  tab = meet_everyone()
  _ = begin(tab, :monday)
  first_time = copy Speaker.heard
  wait(10s)
  expect tab.count(css(".ripple")) == 10
  tab.click("Hear it again")
  expect tab.count(css(".ripple")) == 0 and Speaker.heard == first_time
}

test "the second half of a double click neither skips an outcome nor answers the next walk" {
  tab = meet_everyone()
  _ = begin(tab, :monday)
  wait(1s)
  tab.click("Pip")
  tab.click("Next walk")
  wait(1s)
  tab.click("Next walk")
  tab.click("Pip")
  expect tab.is_visible("Walk 2 of 12: who is it?")
}

test "an evening carries on where it was left, after a reload or a look at the family" {
  tab = meet_everyone()
  visits = begin(tab, :tuesday)
  give(tab, :bark)
  go_on(tab)
  if each(true, false) { tab.reload() } else { tab.click("Family") }
  expect who_shows(tab) == "nobody" and mood(tab) == "dozing"
  tab.click("Tue")
  tab.click("Carry on from walk 2")
  expect tab.is_visible("Walk 2 of 12: who is it?") and visits_on(tab, :tuesday) == visits
}

test "the game goes on when nothing more can be saved" {
  tab = meet_everyone()
  tab.set_storage_full(true)
  tab.click("Mon")
  tab.click("Prick up your ears")
  give(tab, :bark)
  go_on(tab)
  expect tab.is_visible("Walk 2 of 12: who is it?")
}

test "with the sound shown, a walk can be read in the dark without naming the walker" {
  tab = meet_everyone()
  visit = begin(tab, :thursday)[0]
  expect tab.is_visible("Someone is on the stairs…")
  wait(10s)
  expect tab.is_visible("They're at your door.")
  tab.click("Show the sound")
  expect drawn_gait(tab, ".trace") == visit.walker.gait(saved_game(tab).household)
  expect tab.is_visible("You hear {visit.setting.noise()}") and who_shows(tab) == "nobody"

  tab.reload()
  _ = begin(tab, :monday)
  expect tab.is_checked("Show the sound") and tab.count(css(".trace")) == 1
}

test "in the dark, the page reads the same whoever is on the stairs" {
  set_time_limit(120s)
  tab = meet_everyone()
  var screens = Set<Text>()
  for position, _ in begin(tab, :thursday) {
    screens.add(tab.screen().replace("Walk {position + 1} of", "Walk N of"))
    expect mood(tab) == "listening" and tab.count(css(".scene .lit, .room.open")) == 0
    give(tab, :bark)
    expect tab.count(css(".scene .lit")) == 2
    go_on(tab)
  }

  expect screens.size == 1
}

test "each evening's introduction says what the family wear, and how close its strangers are" {
  tab = meet_everyone()
  for (day, promise) in [
    ("Mon", "The family wear their own shoes at least half the time, but not always"),
    ("Mon", "the strangers walk quite differently"),
    ("Wed", "The strangers walk a little more like family"),
    ("Thu", "just like one of the family, except for one thing"),
    ("Fri", "None of the family are in their own shoes"),
    ("Fri", "wrong in only one way, which may be slight"),
  ] {
    tab.click(day)
    expect tab.has_text(css("section.panel"), promise)
  }
}

test "the strangers' places can't be learned by starting an evening again" {
  tab = meet_everyone()
  reloads = each(true, false)
  var orders = Set<List<Bool>>()
  for _ in 0..8 {
    orders.add(begin(tab, :friday).map(visit => visit.is_stranger()))
    if reloads { tab.reload() } else { tab.click("Family") }
  }

  // Of eight fair draws from 495, two are alike about one time in eighteen.
  expect orders.size >= 7
}
