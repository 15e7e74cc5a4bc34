import ../setting { Floor, Shoes }

// The tightest walk there is, and one that's slow and plain. The times that they should strike at
// are worked out by hand.
const hurried = Gait { pace: 500, unevenness: 120, roll: 45, scuff: 195 }
const hurried_heels = [500, 1120, 1500, 2120, 2500, 3120, 3500, 4120, 4500, 5120]
const slow = Gait { pace: 830, unevenness: 0, roll: 165, scuff: 0 }
const slow_heels = [500, 1330, 2160, 2990, 3820, 4650, 5480, 6310, 7140, 7970]

// The millisecond within 20 of `near` at which the sound jumps the most.
fn onset_near(levels: [F64], near: Int) -> Int {
  moments = List.filled_by(41, i => near - 20 + i)
  moments.max_by(at => levels[at..at + 4].sum() - levels[at - 4..at].sum()) else panic("no moments")
}

fn expect_strikes(levels: [F64], heels: [Int], roll: Int) {
  for heel in heels {
    expect (onset_near(levels, heel) - heel).abs() <= 2
    expect (onset_near(levels, heel + roll) - heel - roll).abs() <= 2
  }
}

test "heels and toes are heard at the same moments in all shoes, on all floors, with any bag" {
  set_time_limit(120s)
  for shoes in Shoes.all {
    for floor in Floor.all {
      for bag in Bag.all {
        setting = Setting { shoes, floor, bag }
        expect_strikes(render(hurried, setting).outline(1), hurried_heels, 45)
        expect_strikes(render(slow, setting).outline(1), slow_heels, 165)
      }
    }
  }
}

test "a scuff is heard for its whole length and no longer, in all shoes and on all floors" {
  set_time_limit(120s)
  for shoes in Shoes.all {
    for floor in Floor.all {
      levels = render(Gait { ..slow, scuff: 130 }, Setting { shoes, floor }).outline(10)
      for heel in slow_heels {
        expect levels[heel / 10 - 14] < 0.005
        expect levels[heel / 10 - 13..heel / 10].all(level => level > 0.005)
      }
    }
  }
}

test "no two settings sound the same, and none is too loud" {
  set_time_limit(120s)
  var heard = List<List<F64>>()
  for shoes in Shoes.all {
    for floor in Floor.all {
      for bag in Bag.all {
        levels = render(hurried, Setting { shoes, floor, bag }).outline(100)
        expect levels.all(level => level < 0.86)
        expect not heard.has(levels)
        heard.push(levels)
      }
    }
  }
}
