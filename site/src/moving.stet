// Leaving a family, for the next one or for a link's, and the question that comes first.
import random
import widgets/dialog
import ./chance { fresh_seed }
import ./game { Game }
import ./household { Household }
import ./saved
import ./screens

// Deals the next family in the usual order.
pub fn next_household() -> Household {
  var rng = random.new(fresh_seed())
  Household(saved.game.household.family.next(), edit rng)
}

pub action ask_to_move(next: Household) {
  restart if running

  news = if next.family == saved.game.household.family {
    "They have the same names as your family, but they walk differently."
  } else {
    ""
  }

  cost = "There will be four new walks to learn, and this week's results and your lesson scores will be forgotten."
  if await dialog.confirm(
    "Go to live with {next.family.title}?",
    detail: "{news} {cost}".trim(),
    accept: "Move house",
    is_destructive: true,
  ) {
    move_house(next)
  }
}

// Forgets everything, and starts again with this family.
pub fn move_house(household: Household) {
  if saved.save(Game.living_with(household)) { screens.open(:meet) }
}

// The question is about the game as it was when it was asked, so it goes if another tab changes
// that.
task withdraw_question {
  restart on saved.game

  ask_to_move.stop()
}
