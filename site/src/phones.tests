// The phones that the page is tried on, and what it means to be in view on one.
import test_tabs { BrowserTab, css }
import ./game { Game }
import ./helpers { open_with }

pub data Phone { width: Int, height: Int }

pub const tall = Phone { width: 390, height: 664 }
pub const narrow = Phone { width: 320, height: 640 }
pub const sideways = Phone { width: 844, height: 340 }

pub fn Phone.open(self, game: Game, shows_sound: Bool = false) -> BrowserTab {
  tab = open_with(game)
  tab.resize(@width, @height)
  tab.set_frame_rate(1)
  tab.store(:local, "shows-sound", "{shows_sound}")
  tab
}

// There are just `count` matches, and each is whole in the window and below the stairs. On its
// side, a phone doesn't pin the stairs, so they may have scrolled away.
pub fn Phone.expect_in_view(self, tab: BrowserTab, target: Str, count: Int = 1) {
  scene = tab.bounding_box(css(".scene"))
  boxes = tab.bounding_boxes(target)
  expect boxes.size == count
  for box in boxes {
    expect box.y >= max(0.0, scene.y + scene.height) and box.y + box.height <= F64(@height)
  }
}
