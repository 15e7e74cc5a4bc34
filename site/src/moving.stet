// The question that comes before leaving a family, whether for the next one or for a link's.
import widgets/dialog
import ./household { Household }
import ./session

pub action ask_to_move(next: Household) {
  restart if running

  news = if next.family == session.progress.household.family {
    "They have the same names as your family, but they walk differently."
  } else {
    ""
  }

  cost = "There will be four new walks to learn, and this week's results and your lesson scores will be forgotten."
  if await dialog.confirm(
    "Go to live with {next.family.title}?",
    detail: "{news} {cost}".trim(),
    accept: "Move house",
    is_destructive: true,
  ) {
    session.move_house(next)
  }
}

// The question is about the game as it was when it was asked, so it goes if another tab changes
// that.
task withdraw_question {
  restart on session.progress

  ask_to_move.stop()
}
