// What the page tests share: a speaker that they can listen to, and ways to read the drawings.
import test_tabs { BrowserTab, css }
import ./gait { Gait }
import ./sound/speaker { Speaker }

pub data FakeSpeaker { heard: List<F32> = [], is_broken: Bool = false }

pub FakeSpeaker is Speaker {
  fn play(edit self, samples: [F32]) -> Bool {
    @heard = samples
    not @is_broken
  }

  fn hush(edit self) { @heard = [] }
}

fn number_at(tab: BrowserTab, selector: Str, attribute: Str) -> Int {
  tab.attribute(css(selector), attribute)?.to_int() else panic("{selector} has no {attribute}")
}

// Measures a walk from the marks in a drawing, which come in threes: scuff, heel and toe.
pub fn drawn_gait(tab: BrowserTab, drawing: Str) -> Gait {
  heels = [2, 5, 8].map(mark => number_at(tab, "{drawing} g rect:nth-child({mark})", "x"))
  pace = (heels[2] - heels[0]) / 2
  Gait {
    pace,
    unevenness: heels[1] - heels[0] - pace,
    roll: number_at(tab, "{drawing} g rect:nth-child(3)", "x") - heels[0],
    scuff: number_at(tab, "{drawing} g rect:nth-child(1)", "width"),
  }
}

pub fn mood(tab: BrowserTab) -> Text { tab.attribute(css(".dog"), "data-mood") else "" }

pub fn who_shows(tab: BrowserTab) -> Text {
  if tab.count(css(".scene .person")) == 0 { return "nobody" }
  tab.attribute(css(".scene .person"), "data-role") else ""
}
