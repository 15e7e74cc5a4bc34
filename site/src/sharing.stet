// Links to a family, as the browser sees them.
import browser
import widgets/toasts
import ./household { Household }
import ./link
import ./moving
import ./saved
import ./screens
import ./warning

// The clipboard is behind a port, so that a test can refuse to copy.
pub port Copier {
  put(text: Str) within forever -> copied | refused
}

pub data BrowserCopier {}

pub BrowserCopier is Copier {
  fn put(self, text: Str) -> Copier.put {
    if await Clipboard.write(text) { :copied } else { :refused }
  }
}

// Where the page is served, with its path and query.
fn own_address() -> Text { window.origin + Window.address().cut('#').0 }

pub fn link_to(household: Household) -> Text { "{own_address()}#{link.write(household)}" }

// The router doesn't see a link that's cut short at its `#`, and refuses some addresses that a page
// can be served at, such as a path that starts with two slashes.
task open_links {
  loop {
    if window.location.href.cut('#').1 is some(extra) {
      window.history.replace_state(window.history.state, "", own_address())
      follow(extra)
    }

    await Window.wait_for(["hashchange"])
  }
}

action follow(extra: Text) {
  restart if running

  household = link.parse(extra) else return await warning.show("That link couldn't be read.")
  Window.scroll("html", 0, 0)

  // What a link does depends on the game that's saved, which a frozen tab may have missed.
  saved.read_again()
  if saved.start_with(household) { return }

  // A toast has to come after the page is drawn, and a question after the game has last changed.
  await sleep(250ms)
  if household == saved.game.household {
    screens.open(:meet)
    toasts.show("You already live with {household.family.title}.")
  } else {
    moving.ask_to_move(household)
  }
}
