// The saved game, and where the player is in it.
import json
import storage
import ./chance { fresh_seed }
import ./double_clicks
import ./evening { Evening }
import ./game { Game }
import ./household { Household }
import ./lesson { Lesson }
import ./scroll
import ./stage
import ./warning

pub type Screen = meet | evening(Evening) | week | practice

// Where an evening or a lesson has got to. The numbers are positions among its walks or rounds.
pub type Phase = resting | listening(Int) | revealed(Int)

pub var screen = Screen.meet
pub var phase = Phase.resting

// The lesson that's under way. It's kept here since it isn't saved, and ends with its screen.
pub var lesson: Lesson? = none

const save_key = "footsteps"

var first_game = Game(:okafor, fresh_seed())

// Another tab may have answered the visit that's playing here, or drawn new ones.
live saved = storage.slot(save_key, @first_game, on.outside_change: catch_up())

pub live progress = @saved.value

// The browser has no game, so the family on the screen is one that a reload would deal again.
pub live is_first_visit = @saved.found is none and @progress.is_untouched()

const unreadable_message = "Your saved game couldn't be read, so this is a new one."

// A toast that has a button goes when its task stops, which is once the new game has been saved.
task tell_of_unreadable_save {
  run while @saved.is_unreadable

  // A tab that's open when the save is damaged keeps the game that it had.
  if @saved.found is not none { return }

  await warning.show(unreadable_message)
}

// A tab that the browser has frozen misses what other tabs save. If this one has, it shows their
// game in place of saving over it, and this returns false.
pub fn save(next: Game) -> Bool {
  seen = copy @progress
  is_saved = @saved.change(it => {
    if it != seen { return false }
    it = next
    true
  })

  if not is_saved {
    catch_up()
    scroll.to_heading()
  } else if next == seen {
    write_unchanged(next)
  }

  is_saved
}

// `change` can skip a game that the slot already holds, though the browser may not have it. Over
// text that can't be read even `set` does, so that's set aside here, as the slot would have done.
fn write_unchanged(game: Game) {
  if not @saved.is_unreadable {
    @saved.set(game)
  } else if Storage.set(:local, "{save_key}.unread", Storage.get(:local, save_key)) {
    _ = Storage.set(:local, save_key, json.encode(game))
  }
}

// Takes in whatever this tab has missed.
pub fn read_again() { @saved.read_again() }

// A lesson takes nothing from the game but its household, so it goes on for as long as that stays.
fn catch_up() {
  if @lesson?.household != @progress.household or not @progress.has_met_everyone() {
    switch_to(@screen)
  }
}

pub fn open(next: Screen) {
  switch_to(next)
  scroll.to_heading()
}

pub fn open_results(next: Screen) {
  switch_to(next)
  scroll.to_results()
}

// By itself, this is for a change that no press has asked for, and so it doesn't scroll.
fn switch_to(next: Screen) {
  @screen = if @progress.has_met_everyone() { next } else { :meet }
  enter(:resting)
  @lesson = none
  stage.clear()
}

// Saves a browser's first game, with this family. It returns false if there's a game already.
pub fn start_with(household: Household) -> Bool {
  was_unreadable = @saved.is_unreadable
  if not @is_first_visit or not save(Game.living_with(household)) { return false }
  if was_unreadable { tell_of_replaced_save() }
  switch_to(:meet)
  true
}

// Sees that the family on the screen will outlast a reload, and returns it. If this tab has missed
// another's game, that one is now on the screen.
pub fn keep_family() -> Household {
  shown = copy @progress.household
  @saved.read_again()

  // The slot itself counts a game as found even if the browser refused to save it.
  if Storage.get(:local, save_key) is none or @saved.is_unreadable {
    _ = save(if @is_first_visit { Game.living_with(shown) } else { copy @progress })
  }

  @progress.household
}

// A link saves its game before the usual message could be read.
action tell_of_replaced_save() {
  restart if running

  await warning.show(unreadable_message)
}

pub fn set_lesson(take next: Lesson) { @lesson = next }

pub fn enter(next: Phase) {
  if next == @phase { return }
  @phase = next
  double_clicks.settle()
  match next {
    :listening(_) => scroll.to_question()
    :revealed(_) => scroll.to_outcome()
    :resting => {}
  }
}
