// A lesson's play. Its rounds go through the same phases as an evening's walks.
import ./chance { fresh_seed }
import ./double_clicks { is_settling }
import ./gait { Trait }
import ./lesson { Lesson }
import ./round { Place, Round }
import ./saved
import ./screens
import ./scroll
import ./setting { Setting }
import ./stage { Show }
import ./visit { Visit }

// Which of the round's two walks is on the stairs, if either is.
pub live playing: Place? =
  Place.all.first_where(place => stage.show is some(show) and show == in_the_dark(place))

pub fn begin(quality: Trait) {
  screens.open(:practice)
  screens.set_lesson(Lesson(saved.game.household, quality, fresh_seed()))
  ask()
}

// Plays the round that's waiting, or shows the score if there's none left.
fn ask() {
  taking = screens.lesson else return
  if taking.is_finished() {
    screens.enter(:resting)
    stage.clear()
    scroll.to_results()
  } else {
    screens.enter(:listening(taking.turns.size))
    hear_both()
  }
}

fn in_the_dark(place: Place) -> Show? {
  taking = try screens.lesson
  asked = try taking.waiting
  Show { visit: asked.visit(place), household: taking.household, is_lit: false }
}

pub fn hear_both() {
  first = in_the_dark(:first) else return
  second = in_the_dark(:second) else return
  stage.play_pair(first, second)
}

pub fn hear(place: Place) {
  stage.play_pair.stop()
  stage.play(in_the_dark(place) else return)
}

// Plays the round's member as they usually sound, with the light on.
pub fn hear_member() {
  taking = screens.lesson else return
  member = taking.waiting?.member else return
  setting = Setting { shoes: member.usual_shoes }
  stage.play_pair.stop()
  stage.watch(Visit { walker: :member(member), setting }, taking.household)
  if stage.shows_sound { scroll.to_drawing() }
}

pub fn answer(chosen: Place) {
  :listening(position) = screens.phase else return
  if is_settling() { return }
  var taking = screens.lesson else return
  attempt = (taking.waiting else return).attempt(chosen)
  taking.answer(chosen)
  if taking.is_finished() and not record(taking) { return }
  screens.set_lesson(taking)

  // The light comes on over the walker who was chosen, whichever was heard last.
  stage.play_pair.stop()
  screens.enter(:revealed(position))
  stage.watch(attempt.visit, taking.household)
  stage.light_up(attempt.reaction())
}

// Saves a finished lesson's score, or returns false. In a stale tab the first save is refused, and
// leaves the tab with the newer game. The score is then added to that, unless the other tab has
// moved house and so ended the lesson.
fn record(finished: Lesson) -> Bool {
  save_score(finished) or (screens.lesson is not none and save_score(finished))
}

fn save_score(finished: Lesson) -> Bool {
  var next = copy saved.game
  next.record(finished)
  saved.save(next)
}

pub fn go_on() {
  if screens.phase is :revealed(_) and not is_settling() { ask() }
}

pub fn try_again(quality: Trait) {
  if not is_settling() { begin(quality) }
}

pub fn back_to_all_lessons() {
  if not is_settling() { screens.open(:practice) }
}
