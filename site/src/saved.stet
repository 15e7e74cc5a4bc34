// The game that's saved in the browser, which all of its tabs share. The claims in app.stet say
// what a save may change.
import json
import storage
import ./chance { fresh_seed }
import ./game { Game }
import ./household { Household }
import ./screens
import ./scroll
import ./warning

const save_key = "footsteps"

var first_game = Game(:okafor, fresh_seed())

live slot = storage.slot(save_key, @first_game, on.outside_change: catch_up())

pub live game = @slot.value

// There are two ways to have no game. The tab and the browser usually agree, but a tab goes on with
// its game if the browser refuses to save it, or if the saved text is damaged while it's open.

// The tab has no game to lose: the family on the screen is one that a reload would deal again.
pub live is_first_visit = @slot.found is none and @game.is_untouched()

// The browser has no game for a reload to find. The slot can't say, since it counts a game as found
// even if the browser refused to save it.
fn browser_has_no_game() -> Bool { Storage.get(:local, save_key) is none or @slot.is_unreadable }

// A tab that the browser has frozen misses what other tabs save. If this one has, it shows their
// game in place of saving over it, and this returns false.
pub fn save(next: Game) -> Bool {
  seen = copy @game
  is_up_to_date = @slot.change(it => {
    if it != seen { return false }
    it = next
    true
  })

  if not is_up_to_date {
    catch_up()
    scroll.to_heading()
    return false
  }

  if next == seen { write_unchanged(next) }
  true
}

// The slot skips a game that it already holds, though the browser may not have it. That's just what
// copying a link saves. Opening a link to the family on the screen can too, and so can a lesson
// that repeats its last score.
fn write_unchanged(unchanged: Game) {
  if not @slot.is_unreadable { return @slot.set(unchanged) }

  // Over text that can't be read, even `set` skips it. So this sets the text aside, as the slot
  // would have done.
  if Storage.set(:local, "{save_key}.unread", Storage.get(:local, save_key)) {
    _ = Storage.set(:local, save_key, json.encode(unchanged))
  }
}

// Takes in whatever this tab has missed.
pub fn read_again() { @slot.read_again() }

fn catch_up() { screens.catch_up(@game) }

// Whatever the game changes to, only Family is open until the whole family has been met.
tested claim screens.current == :meet or @game.has_met_everyone()

// For copying a link. It sees that the family on the screen will outlast a reload, and returns it.
// If this tab has missed another's game, that one is now on the screen.
pub fn keep_family() -> Household {
  shown = copy @game.household
  read_again()
  if browser_has_no_game() {
    _ = save(if @is_first_visit { Game.living_with(shown) } else { copy @game })
  }

  @game.household
}

// For opening a link. It saves a first game with this family, or returns false if there's a game
// already.
pub fn start_with(household: Household) -> Bool {
  was_unreadable = @slot.is_unreadable
  if not @is_first_visit or not save(Game.living_with(household)) { return false }
  if was_unreadable { warn_until_dismissed() }
  screens.switch_to(:meet)
  true
}

// A player whose saved game can't be read is told so until the new one is saved. A link saves its
// game before she could read that, so then she's told until she dismisses it.
const unreadable_message = "Your saved game couldn't be read, so this is a new one."

task warn_until_saved {
  run while @slot.is_unreadable

  if @is_first_visit { await warning.show(unreadable_message) }
}

action warn_until_dismissed() {
  restart if running

  await warning.show(unreadable_message)
}
