// An evening's play: each walk is heard in the dark and answered, and then come the results.
import ./block { Block }
import ./chance { fresh_seed }
import ./double_clicks { is_settling }
import ./evening { Evening }
import ./saved
import ./screens
import ./scroll
import ./stage { Show }
import ./visit { Answer }

// The finished evening whose results are on the screen, if any are.
pub live results: Block? = if screens.current is :evening(evening)
    and screens.phase == :resting
    and saved.game.block(evening) is some(block)
    and block.is_finished() {
  block
} else {
  none
}

// Starts the evening with new visits.
pub fn begin(evening: Evening) {
  var next = copy saved.game
  next.begin(evening, fresh_seed())
  if saved.save(next) { listen(evening) }
}

pub fn try_again(evening: Evening) {
  if not is_settling() { begin(evening) }
}

pub fn give_up(evening: Evening) {
  var next = copy saved.game
  next.give_up(evening)
  if not saved.save(next) { return }

  // The results take this button's place with no change of phase.
  double_clicks.settle()
  scroll.to_results()
}

// Plays the visit that's waiting in the dark, or shows the results if there's none left.
pub fn listen(evening: Evening) {
  block = saved.game.block(evening) else return
  visit = block.visits.get(block.answers.size) else return screens.open_results(:evening(evening))
  screens.enter(:listening(block.answers.size))
  stage.play(Show { visit, household: block.household, is_lit: false })
}

pub fn answer(evening: Evening, given: Answer) {
  :listening(position) = screens.phase else return
  if is_settling() { return }
  var next = copy saved.game
  if not next.answer(evening, position, given) { panic("the walk that's playing is waiting") }
  if not saved.save(next) { return }

  block = saved.game.block(evening) else return
  screens.enter(:revealed(position))
  stage.light_up(block.attempts()[position].reaction())
}

pub fn go_on(evening: Evening) {
  if screens.phase is :revealed(_) and not is_settling() { listen(evening) }
}
