import test_tabs { BrowserTab, css, wait }
import ../evening { Evening }
import ../helpers {
  FakeSpeaker, button_for, drawn_gait, meet_everyone, open_with, play, saved_game, visits_on,
}
import ../samples { game_after, game_retrying }
import ../sound/footsteps
import ../sound/speaker { Speaker }

with test_tabs, Speaker = FakeSpeaker {}

fn scores(tab: BrowserTab) -> List<Text> {
  figures = tab.texts(css(".scores dd"))
  labels = tab.texts(css(".scores dt"))
  List.filled_by(labels.size, i => "{labels[i]}: {figures[i]}")
}

// On Tuesday two of the family come in their own shoes, four in borrowed ones and two in new ones.
// Three strangers wear shoes like the family's, and one doesn't.
test "a dog who goes by the shoes is told so" {
  set_time_limit(120s)
  tab = meet_everyone()
  play(tab, :tuesday, visit => visit.answer_by_shoes())
  expect tab.is_visible("You learned the shoes.")
  expect tab.is_visible("The shoes told a lie 9 times. You went with:")
  expect tab.texts(css(".clues li")) == ["the walk 0", "the shoes 9", "neither 0"]
  expect scores(tab) == [
    "You, in all: 3 of 12",
    "A dog who knew only shoes: 3 of 12",
    "Family in their own shoes: 2 of 2",
    "Family in other shoes: 0 of 6",
    "Strangers: 1 of 4",
  ]
  expect tab.count(css("td", text: "Fooled by the shoes")) == 9
  expect tab.texts(css("tbody td:nth-child(5)"))
    == visits_on(tab, :tuesday).map(visit => match visit.setting.shoes {
      :slippers => Text("Nana Bea")
      :heels => "Ada"
      :boots => "Otis"
      :sneakers => "Pip"
      :clogs | :wellies => "Woof!"
    })
}

test "the shoes alone get five of Monday's walks right, and one of Friday's" {
  set_time_limit(120s)
  (evening, right, lies) = each((Evening.monday, 5, 7), (Evening.friday, 1, 11))
  tab = meet_everyone()
  play(tab, evening, visit => visit.answer_by_shoes())
  expect scores(tab)[0] == "You, in all: {right} of 12"
  expect tab.is_visible("The shoes told a lie {lies} times. You went with:")
  expect tab.is_visible("You learned the shoes.")
}

test "Monday's seven misleading walks are enough for a verdict" {
  set_time_limit(120s)
  (by_rhythm, verdict) = each(
    (5, "You learned the rhythm."),
    (4, "You're getting the rhythm."),
    (3, "You learned the shoes."),
  )
  tab = meet_everyone()
  var lies = 0
  play(tab, :monday, visit => {
    if visit.answer_by_shoes() != visit.right_answer() { lies += 1 }
    if lies <= by_rhythm { visit.right_answer() } else { visit.answer_by_shoes() }
  })

  expect tab.texts(css(".clues li"))
    == ["the walk {by_rhythm}", "the shoes {7 - by_rhythm}", "neither 0"]
  expect tab.is_visible(verdict)
}

test "a dog who barks at everyone is told that it's all just footsteps" {
  set_time_limit(120s)
  tab = meet_everyone()
  play(tab, :tuesday, _ => :bark)
  expect tab.is_visible("It's all just footsteps, so far.")
  expect tab.texts(css(".clues li")) == ["the walk 3", "the shoes 2", "neither 4"]
  for (part, share) in [("walk", 3), ("shoes", 2), ("neither", 4)] {
    expect tab.attribute(css(".split-bar .{part}"), "style") == "flex-grow: {share};"
  }

  expect scores(tab)[..2] == ["You, in all: 4 of 12", "A dog who knew only shoes: 3 of 12"]
  expect tab.attribute(css(".scores:not(.conditions) > :first-child .bar span"), "style")
    == "width: 33%;"
}

test "a dog who knows the walks is told so, and can go over the evening or try a new one" {
  set_time_limit(120s)
  tab = meet_everyone()
  play(tab, :friday, visit => visit.right_answer())
  expect tab.is_visible("You learned the rhythm.")
  expect scores(tab)[..2] == ["You, in all: 12 of 12", "A dog who knew only shoes: 1 of 12"]

  visits = visits_on(tab, :friday)
  expect tab.texts(css("tbody td:nth-child(2)")) == visits.map(it => if it.is_stranger() {
    "A stranger"
  } else {
    Text(button_for(it.right_answer()))
  })

  gait = visits[6].walker.gait(saved_game(tab).household)
  tab.click("Hear walk 7")
  expect Speaker.heard == footsteps.render(gait, visits[6].setting).samples
  expect drawn_gait(tab, "tbody tr:nth-child(7) .signature") == gait

  // The second half of a double click on the way here mustn't skip the results.
  tab.click("Try it again")
  expect visits_on(tab, :friday) == visits
  wait(1s)
  tab.click("Try it again")
  expect tab.is_visible("Walk 1 of 12: who is it?") and visits_on(tab, :friday) != visits
}

test "the stairs are lit beside results, and dark before an evening or a new try" {
  (game, screen, is_lit) = each(
    (game_after(:okafor, 12), "Mon", true),
    (game_after(:okafor, 12), "Week", true),
    (game_after(:okafor, 12), "Tue", false),
    (game_after(:okafor, 11), "Mon", false),
    (game_retrying(3), "Mon", false),
  )
  tab = open_with(game)
  tab.click(screen)
  expect tab.count(css(".stairwell.lit")) == if is_lit { 1 } else { 0 }
}
