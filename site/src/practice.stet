// The lesson that's under way. Its rounds go through the same phases as an evening's walks.
import ./chance { fresh_seed }
import ./double_clicks { is_settling }
import ./gait { Trait }
import ./lesson { Lesson }
import ./round { Place, Round }
import ./scroll
import ./session
import ./setting { Setting }
import ./sound/footsteps { walk_length }
import ./stage { Show }
import ./visit { Visit }

pub var current: Lesson? = none

// Which of the round's two walks is on the stairs, if either is.
pub live playing: Place? =
  Place.all.first_where(place => stage.show is some(show) and show == in_the_dark(place))

// Long enough that the second walk isn't taken for more of the first.
const pause_between_walks = 500ms

pub fn begin(quality: Trait) {
  session.open(:practice)
  @current = Lesson(session.progress.household, quality, fresh_seed())
  ask()
}

pub fn leave() {
  hear_both.stop()
  @current = none
}

// Plays the round that's waiting, or shows the score if there's none left.
fn ask() {
  taking = @current else return
  if taking.is_finished() {
    session.enter(:resting)
    stage.clear()
    scroll.to_results()
  } else {
    session.enter(:listening(taking.turns.size))
    hear_both()
  }
}

fn in_the_dark(place: Place) -> Show? {
  taking = try @current
  asked = try taking.waiting
  Show { visit: asked.visit(place), household: taking.household, is_lit: false }
}

pub action hear_both() {
  restart if running

  first = in_the_dark(:first) else return
  stage.play(first)
  length = walk_length(first.visit.walker.gait(first.household))
  await sleep(Duration.from_ms(length) + pause_between_walks)
  stage.play(in_the_dark(:second) else return)
}

pub fn hear(place: Place) {
  hear_both.stop()
  stage.play(in_the_dark(place) else return)
}

// Plays the round's member as they usually sound, with the light on.
pub fn hear_member() {
  taking = @current else return
  member = taking.waiting?.member else return
  setting = Setting { shoes: member.usual_shoes }
  hear_both.stop()
  stage.watch(Visit { walker: :member(member), setting }, taking.household)
  if stage.shows_sound { scroll.to_drawing() }
}

pub fn answer(chosen: Place) {
  :listening(position) = session.phase else return
  if is_settling() { return }
  var taking = @current else return
  attempt = (taking.waiting else return).attempt(chosen)
  taking.answer(chosen)
  if taking.is_finished() and not session.record(taking) { return }
  @current = taking

  // The light comes on over the walker who was chosen, whichever was heard last.
  hear_both.stop()
  session.enter(:revealed(position))
  stage.watch(attempt.visit, taking.household)
  stage.light_up(attempt.reaction())
}

pub fn go_on() {
  if session.phase is :revealed(_) and not is_settling() { ask() }
}

pub fn try_again(quality: Trait) {
  if not is_settling() { begin(quality) }
}

pub fn back_to_all_lessons() {
  if not is_settling() { session.open(:practice) }
}
