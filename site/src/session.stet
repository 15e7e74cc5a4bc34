// The saved game, and where the player is in it.
import json
import random
import storage
import widgets/toasts
import ./block { Block }
import ./chance { fresh_seed }
import ./double_clicks { is_settling }
import ./evening { Evening }
import ./game { Game }
import ./household { Household, Member }
import ./lesson { Lesson }
import ./practice
import ./scroll
import ./setting { Setting }
import ./stage { Show }
import ./visit { Answer, Visit }

pub type Screen = meet | evening(Evening) | week | practice

// Where an evening or a lesson has got to. The numbers are positions among its walks or rounds.
pub type Phase = resting | listening(Int) | revealed(Int)

pub var screen = Screen.meet
pub var phase = Phase.resting

const save_key = "footsteps"

var first_game = Game(:okafor, fresh_seed())

// Another tab may have answered the visit that's playing here, or drawn new ones.
live saved = storage.slot(save_key, @first_game, on.outside_change: catch_up())

pub live progress = @saved.value

// The browser has no game, so the family on the screen is one that a reload would deal again.
pub live is_first_visit = @saved.found is none and @progress.is_untouched()

// The finished evening whose results are on the screen, if any are.
pub live results: Block? = if @screen is :evening(evening)
    and @phase == :resting
    and @progress.block(evening) is some(block)
    and block.is_finished() {
  block
} else {
  none
}

const unreadable_message = "Your saved game couldn't be read, so this is a new one."

// A toast that has a button goes when its task stops, which is once the new game has been saved.
task tell_of_unreadable_save {
  run while @saved.is_unreadable

  // A tab that's open when the save is damaged keeps the game that it had.
  if @saved.found is not none { return }

  await warn(unreadable_message)
}

// The warning stays until it's dismissed, or its caller is stopped.
pub fn warn(message: Str) {
  // A screen reader announces what's added to the list of toasts, and not what it came with.
  await sleep(250ms)
  _ = await toasts.show_with_button(message, "OK", kind: :warning, duration: 0s)
}

// A tab that the browser has frozen misses what other tabs save. If this one has, it shows their
// game in place of saving over it, and this returns false.
fn save(next: Game) -> Bool {
  seen = copy @progress
  is_saved = @saved.change(it => {
    if it != seen { return false }
    it = next
    true
  })

  if not is_saved {
    catch_up()
    scroll.to_heading()
  } else if next == seen {
    write_unchanged(next)
  }

  is_saved
}

// `change` can skip a game that the slot already holds, though the browser may not have it. Over
// text that can't be read even `set` does, so that's set aside here, as the slot would have done.
fn write_unchanged(game: Game) {
  if not @saved.is_unreadable {
    @saved.set(game)
  } else if Storage.set(:local, "{save_key}.unread", Storage.get(:local, save_key)) {
    _ = Storage.set(:local, save_key, json.encode(game))
  }
}

// Takes in whatever this tab has missed.
pub fn read_again() { @saved.read_again() }

// A lesson takes nothing from the game but its household, so it goes on for as long as that stays.
fn catch_up() {
  if practice.current?.household != @progress.household or not @progress.has_met_everyone() {
    switch_to(@screen)
  }
}

// Saves a finished lesson's score, or returns false. A tab that was stale has caught up by its
// second try, and so adds the score to the newer game, unless that has ended the lesson.
pub fn record(lesson: Lesson) -> Bool {
  for _ in 0..2 {
    var next = copy @progress
    next.record(lesson)
    if save(next) { return true }
    if practice.current is none { break }
  }

  false
}

pub fn open(next: Screen) {
  switch_to(next)
  scroll.to_heading()
}

pub fn open_results(next: Screen) {
  switch_to(next)
  scroll.to_results()
}

// By itself, this is for a change that no press has asked for, and so it doesn't scroll.
fn switch_to(next: Screen) {
  @screen = if @progress.has_met_everyone() { next } else { :meet }
  enter(:resting)
  practice.leave()
  stage.clear()
}

// Deals the next family in the usual order.
pub fn next_household() -> Household {
  var rng = random.new(fresh_seed())
  Household(@progress.household.family.next(), edit rng)
}

// Forgets everything, and starts again with this family.
pub fn move_house(household: Household) {
  if save(Game.living_with(household)) { open(:meet) }
}

// Saves a browser's first game, with this family. It returns false if there's a game already.
pub fn start_with(household: Household) -> Bool {
  was_unreadable = @saved.is_unreadable
  if not @is_first_visit or not save(Game.living_with(household)) { return false }
  if was_unreadable { tell_of_replaced_save() }
  switch_to(:meet)
  true
}

// Sees that the family on the screen will outlast a reload, and returns it. If this tab has missed
// another's game, that one is now on the screen.
pub fn keep_family() -> Household {
  shown = copy @progress.household
  @saved.read_again()

  // The slot itself counts a game as found even if the browser refused to save it.
  if Storage.get(:local, save_key) is none or @saved.is_unreadable {
    _ = save(if @is_first_visit { Game.living_with(shown) } else { copy @progress })
  }

  @progress.household
}

// A link saves its game before the usual message could be read.
action tell_of_replaced_save() {
  restart if running

  await warn(unreadable_message)
}

pub fn meet(member: Member, setting: Setting) {
  var next = copy @progress
  next.meet(member)
  if next == @progress or save(next) { watch(Visit { walker: :member(member), setting }) }
}

// Plays a visit with the light on.
pub fn watch(visit: Visit) { stage.play(Show { visit, household: @progress.household }) }

// Starts the evening with new visits.
pub fn begin(evening: Evening) {
  var next = copy @progress
  next.begin(evening, fresh_seed())
  if save(next) { listen(evening) }
}

pub fn try_again(evening: Evening) {
  if not is_settling() { begin(evening) }
}

pub fn give_up(evening: Evening) {
  var next = copy @progress
  next.give_up(evening)
  if not save(next) { return }

  // The results take this button's place with no change of phase.
  double_clicks.settle()
  scroll.to_results()
}

// Plays the visit that's waiting in the dark, or shows the results if there's none left.
pub fn listen(evening: Evening) {
  block = @progress.block(evening) else return
  visit = block.visits.get(block.answers.size) else return open_results(:evening(evening))
  enter(:listening(block.answers.size))
  stage.play(Show { visit, household: block.household, is_lit: false })
}

pub fn answer(evening: Evening, given: Answer) {
  :listening(position) = @phase else return
  if is_settling() { return }
  var next = copy @progress
  if not next.answer(evening, position, given) { panic("the walk that's playing is waiting") }
  if not save(next) { return }

  block = @progress.block(evening) else return
  enter(:revealed(position))
  stage.light_up(block.attempts()[position].reaction())
}

pub fn go_on(evening: Evening) {
  if @phase is :revealed(_) and not is_settling() { listen(evening) }
}

pub fn enter(next: Phase) {
  if next == @phase { return }
  @phase = next
  double_clicks.settle()
  match next {
    :listening(_) => scroll.to_question()
    :revealed(_) => scroll.to_outcome()
    :resting => {}
  }
}
