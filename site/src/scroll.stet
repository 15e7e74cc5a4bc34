// Brings what a press has put on the page into view. A phone's page is taller than its window, and
// the stairs cover the top of that.
//
// Each step scrolls only as far as it must, so where there's no room for everything, the last wins.

pub fn to_heading() {
  Window.scroll("html", 0, 0)
  Window.scroll_into_view("heading")
}

// The upshot is the last line of a result that has to be seen.
pub fn to_results() {
  to_heading()
  Window.scroll_into_view("upshot")
}

pub fn to_question() {
  Window.scroll("html", 0, 0)
  Window.scroll_into_view("answers")
  Window.scroll_into_view("heading")
}

pub fn to_drawing() {
  Window.scroll_into_view("answers")
  Window.scroll_into_view("drawing")
}

pub fn to_warning() { Window.scroll_into_view("no-sound") }

// The browser has just scrolled to the button that goes on, since that takes the focus.
pub fn to_outcome() { Window.scroll_into_view("outcome") }
