// An evening's play: each walk is heard in the dark and answered, and then come the results.
import ./block { Block }
import ./chance { fresh_seed }
import ./double_clicks { is_settling }
import ./evening { Evening }
import ./scroll
import ./session
import ./stage { Show }
import ./visit { Answer }

// The finished evening whose results are on the screen, if any are.
pub live results: Block? = if session.screen is :evening(evening)
    and session.phase == :resting
    and session.progress.block(evening) is some(block)
    and block.is_finished() {
  block
} else {
  none
}

// Starts the evening with new visits.
pub fn begin(evening: Evening) {
  var next = copy session.progress
  next.begin(evening, fresh_seed())
  if session.save(next) { listen(evening) }
}

pub fn try_again(evening: Evening) {
  if not is_settling() { begin(evening) }
}

pub fn give_up(evening: Evening) {
  var next = copy session.progress
  next.give_up(evening)
  if not session.save(next) { return }

  // The results take this button's place with no change of phase.
  double_clicks.settle()
  scroll.to_results()
}

// Plays the visit that's waiting in the dark, or shows the results if there's none left.
pub fn listen(evening: Evening) {
  block = session.progress.block(evening) else return
  visit = block.visits.get(block.answers.size) else return session.open_results(:evening(evening))
  session.enter(:listening(block.answers.size))
  stage.play(Show { visit, household: block.household, is_lit: false })
}

pub fn answer(evening: Evening, given: Answer) {
  :listening(position) = session.phase else return
  if is_settling() { return }
  var next = copy session.progress
  if not next.answer(evening, position, given) { panic("the walk that's playing is waiting") }
  if not session.save(next) { return }

  block = session.progress.block(evening) else return
  session.enter(:revealed(position))
  stage.light_up(block.attempts()[position].reaction())
}

pub fn go_on(evening: Evening) {
  if session.phase is :revealed(_) and not is_settling() { listen(evening) }
}
