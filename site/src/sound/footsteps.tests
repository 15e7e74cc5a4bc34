import ../helpers { each_of }
import ../setting { Floor, Shoes }
import ./track { samples_per_ms }

// The tightest walk there is, and one that's slow and plain. The times that they should strike at
// are worked out by hand.
const hurried = Gait { pace: 500, unevenness: 120, roll: 45, scuff: 195 }
const hurried_heels = [500, 1120, 1500, 2120, 2500, 3120, 3500, 4120, 4500, 5120]
const slow = Gait { pace: 830, unevenness: 0, roll: 165, scuff: 0 }
const slow_heels = [500, 1330, 2160, 2990, 3820, 4650, 5480, 6310, 7140, 7970]

// The millisecond within 20 of `near` at which the sound jumps the most. It takes several spans,
// since a short one is fooled by a swell within a strike, and a long one by a bag just before it.
fn onset_near(levels: [F64], near: Int) -> Int {
  moments = List.filled_by(41, i => near - 20 + i)
  moments.max_by(
    at => [3, 6].sum(span => levels[at..at + span].sum() - levels[at - span..at].sum())
  ) else panic("no moments")
}

fn expect_strikes(levels: [F64], heels: [Int], roll: Int) {
  for heel in heels {
    expect (onset_near(levels, heel) - heel).abs() <= 2
    expect (onset_near(levels, heel + roll) - heel - roll).abs() <= 2
  }
}

test "heels and toes are heard at the same moments in all shoes, on all floors, with any bag" {
  set_time_limit(120s)
  for shoes in Shoes.all {
    for floor in Floor.all {
      for bag in Bag.all {
        setting = Setting { shoes, floor, bag }
        expect_strikes(render(hurried, setting).outline(1), hurried_heels, 45)
        expect_strikes(render(slow, setting).outline(1), slow_heels, 165)
      }
    }
  }
}

test "a scuff is heard for its whole length and no longer, in all shoes and on all floors" {
  set_time_limit(120s)
  for shoes in Shoes.all {
    for floor in Floor.all {
      levels = render(Gait { ..slow, scuff: 130 }, Setting { shoes, floor }).outline(10)
      for heel in slow_heels {
        expect levels[heel / 10 - 14] < 0.005
        expect levels[heel / 10 - 13..heel / 10].all(level => level > 0.005)
      }
    }
  }
}

// Worked out from the README's table, and not by `footfall`.
fn heels_of(gait: Gait) -> List<Int> {
  List.filled_by(10, step => 500 + step * gait.pace + step % 2 * gait.unevenness)
}

// The most that two tracks differ by between two times.
fn difference(a: Track, b: Track, from: Int, to: Int) -> F64 {
  var most = 0.0
  for i in from * samples_per_ms..to * samples_per_ms {
    most = max(most, F64(a.samples[i] - b.samples[i]).abs())
  }

  most
}

fn expect_signature_is_heard(gait: Gait, setting: Setting) {
  heard = render(gait, setting)
  expect_strikes(heard.outline(1), heels_of(gait), gait.roll)

  // A bag can be louder than a scuff, so the scuff is what's missing from the same walk without
  // one.
  smooth = render(Gait { ..gait, scuff: 0 }, setting)
  for heel in heels_of(gait) {
    start = heel - gait.scuff
    expect difference(heard, smooth, start - 10, start) < 0.005
    for at in start..=heel - 10 by 5 { expect difference(heard, smooth, at, at + 10) > 0.005 }
  }
}

// Between them, these have every value that a member of a family can have of each trait.
const notched = [
  Gait { pace: 500, unevenness: 40, roll: 125, scuff: 65 },
  Gait { pace: 610, unevenness: 120, roll: 85, scuff: 130 },
  Gait { pace: 720, unevenness: 0, roll: 165, scuff: 195 },
  Gait { pace: 830, unevenness: 80, roll: 45, scuff: 0 },
]

test "each notch of each trait is heard in all shoes, on all floors, with any bag" {
  set_time_limit(120s)
  gait = each_of(notched)
  for shoes in Shoes.all {
    for floor in Floor.all {
      for bag in Bag.all {
        expect_signature_is_heard(gait, Setting { shoes, floor, bag })
      }
    }
  }
}

test "any walk's signature is heard in any setting" (gait: Gait, setting: Setting) {
  set_time_limit(120s)
  expect_signature_is_heard(gait, setting)
}

test "soft shoes on carpet are on time, though they take a few milliseconds to swell" {
  expect_signature_is_heard(
    Gait { pace: 720, unevenness: 40, roll: 165, scuff: 0 },
    Setting { shoes: :slippers, floor: :carpet },
  )
  expect_signature_is_heard(
    Gait { pace: 720, unevenness: 40, roll: 165, scuff: 65 },
    Setting { shoes: :slippers, floor: :carpet, bag: :bottles },
  )
  expect_signature_is_heard(
    Gait { pace: 722, unevenness: 0, roll: 110, scuff: 0 },
    Setting { shoes: :wellies, floor: :carpet, bag: :groceries },
  )
}

test "a click is on time, though the bag crackles just before it" {
  expect_signature_is_heard(
    Gait { pace: 500, unevenness: 0, roll: 165, scuff: 0 },
    Setting { shoes: :heels, floor: :carpet, bag: :groceries },
  )
}

test "no shoe or floor makes a noise between steps that could pass for a toe" {
  set_time_limit(120s)
  for shoes in Shoes.all {
    for floor in Floor.all {
      levels = render(slow, Setting { shoes, floor }).outline(1)
      for heel in slow_heels {
        toe = levels[heel + 165..heel + 185].max() else panic("that's 20 levels")
        between = levels[heel + 60..heel + 165] + levels[heel + 225..heel + 760]
        expect between.all(level => level < toe / 3.0)
      }
    }
  }
}

test "no two settings sound the same, and none is too loud" {
  set_time_limit(120s)
  var heard = List<List<F64>>()
  for shoes in Shoes.all {
    for floor in Floor.all {
      for bag in Bag.all {
        levels = render(hurried, Setting { shoes, floor, bag }).outline(100)
        expect levels.all(level => level < 0.86)
        expect not heard.has(levels)
        heard.push(levels)
      }
    }
  }
}

// How loud each heel is, in decibels.
fn heel_levels(gait: Gait, setting: Setting) -> List<F64> {
  levels = render(gait, setting).outline(1)
  heels_of(gait).map(heel => 20.0 * levels[heel..heel + 20].sum().log10())
}

test "a change to one trait leaves every heel as loud as it was" {
  set_time_limit(120s)
  gait = notched[1]
  changed = each(
    Gait { ..gait, pace: 830 },
    Gait { ..gait, unevenness: 40 },
    Gait { ..gait, roll: 165 },
    Gait { ..gait, scuff: 0 },
  )
  for shoes in Shoes.all {
    for floor in Floor.all {
      before = heel_levels(gait, Setting { shoes, floor })
      for step, level in heel_levels(changed, Setting { shoes, floor }) {
        expect (level - before[step]).abs() < 1.0
      }
    }
  }
}
