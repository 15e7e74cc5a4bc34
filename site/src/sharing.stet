// Links to a family, as the browser sees them.
import browser
import ./household { Household }
import ./link

// The clipboard is behind a port, so that a test can refuse to copy.
pub port Copier {
  put(text: Str) within forever -> copied | refused
}

pub data BrowserCopier {}

pub BrowserCopier is Copier {
  fn put(self, text: Str) -> Copier.put {
    if await Clipboard.write(text) { :copied } else { :refused }
  }
}

// The path and query, whatever the page is served at.
fn own_address() -> Text { Window.address().cut('#').0 }

pub fn link_to(household: Household) -> Text {
  "{window.origin}{own_address()}#{link.write(household)}"
}
