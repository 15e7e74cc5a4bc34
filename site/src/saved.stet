// The game that's saved in the browser, which all of its tabs share.
import json
import storage
import ./chance { fresh_seed }
import ./game { Game }
import ./household { Household }
import ./screens
import ./scroll
import ./warning

const save_key = "footsteps"

var first_game = Game(:okafor, fresh_seed())

live slot = storage.slot(save_key, @first_game, on.outside_change: catch_up())

pub live game = @slot.value

// The browser has no game, so the family on the screen is one that a reload would deal again.
pub live is_first_visit = @slot.found is none and @game.is_untouched()

const unreadable_message = "Your saved game couldn't be read, so this is a new one."

// A toast that has a button goes when its task stops, which is once the new game has been saved.
task tell_of_unreadable_save {
  run while @slot.is_unreadable

  // A tab that's open when the save is damaged keeps the game that it had.
  if @slot.found is not none { return }

  await warning.show(unreadable_message)
}

// A tab that the browser has frozen misses what other tabs save. If this one has, it shows their
// game in place of saving over it, and this returns false.
pub fn save(next: Game) -> Bool {
  seen = copy @game
  is_saved = @slot.change(it => {
    if it != seen { return false }
    it = next
    true
  })

  if not is_saved {
    catch_up()
    scroll.to_heading()
  } else if next == seen {
    write_unchanged(next)
  }

  is_saved
}

// `change` can skip a game that the slot already holds, though the browser may not have it. Over
// text that can't be read even `set` does, so that's set aside here, as the slot would have done.
fn write_unchanged(next: Game) {
  if not @slot.is_unreadable {
    @slot.set(next)
  } else if Storage.set(:local, "{save_key}.unread", Storage.get(:local, save_key)) {
    _ = Storage.set(:local, save_key, json.encode(next))
  }
}

fn catch_up() { screens.catch_up(@game) }

// Takes in whatever this tab has missed.
pub fn read_again() { @slot.read_again() }

// Saves a browser's first game, with this family. It returns false if there's a game already.
pub fn start_with(household: Household) -> Bool {
  was_unreadable = @slot.is_unreadable
  if not @is_first_visit or not save(Game.living_with(household)) { return false }
  if was_unreadable { tell_of_replaced_save() }
  screens.switch_to(:meet)
  true
}

// Sees that the family on the screen will outlast a reload, and returns it. If this tab has missed
// another's game, that one is now on the screen.
pub fn keep_family() -> Household {
  shown = copy @game.household
  @slot.read_again()

  // The slot itself counts a game as found even if the browser refused to save it.
  if Storage.get(:local, save_key) is none or @slot.is_unreadable {
    _ = save(if @is_first_visit { Game.living_with(shown) } else { copy @game })
  }

  @game.household
}

// A link saves its game before the usual message could be read.
action tell_of_replaced_save() {
  restart if running

  await warning.show(unreadable_message)
}
