// Where the player is: on which screen, and how far into an evening or a lesson. None of it is
// saved.
import ./double_clicks
import ./evening { Evening }
import ./game { Game }
import ./lesson { Lesson }
import ./scroll
import ./stage

pub type Screen = meet | evening(Evening) | week | practice

// Where an evening or a lesson has got to. The numbers are positions among its walks or rounds.
pub type Phase = resting | listening(Int) | revealed(Int)

pub var current = Screen.meet
pub var phase = Phase.resting

// The lesson that's under way, which ends whenever a screen is opened.
pub var lesson: Lesson? = none

pub fn open(next: Screen) {
  switch_to(next)
  scroll.to_heading()
}

pub fn open_results(next: Screen) {
  switch_to(next)
  scroll.to_results()
}

// By itself, this is for a change that no press has asked for, and so it doesn't scroll.
pub fn switch_to(next: Screen) {
  @current = next
  enter(:resting)
  @lesson = none
  stage.clear()
}

pub fn enter(next: Phase) {
  if next == @phase { return }
  @phase = next
  double_clicks.settle()
  match next {
    :listening(_) => scroll.to_question()
    :revealed(_) => scroll.to_outcome()
    :resting => {}
  }
}

pub fn set_lesson(take next: Lesson) { @lesson = next }

// Another tab has saved this game. It may have answered the walk that's playing here, dealt new
// ones or moved house, so whatever is under way stops, and its screen starts over. The exception is
// a lesson with the same family, since that's all that a lesson takes from the game.
pub fn catch_up(game: Game) {
  if not game.has_met_everyone() {
    switch_to(:meet)
  } else if @lesson?.household != game.household {
    switch_to(@current)
  }
}
