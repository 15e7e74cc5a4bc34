import random
import ./household { Member }
import ./setting { Setting, Shoes }
import ./visit { Walker }

expect describe(Gait { pace: 830, unevenness: 0, roll: 85, scuff: 130 })
  == "slow, even, short roll, clear scuff"

expect describe(Gait { pace: 554, unevenness: 101, roll: 165, scuff: 33 })
  == "quick, real limp, long roll, light scuff"

fn okafors() -> Household {
  var rng = random.new(1)
  Household(:okafor, edit rng)
}

fn wearing(walker: Walker, shoes: Shoes) -> Text {
  footwear(Visit { walker, setting: Setting { shoes } }, okafors())
}

test "shoes are put down to their owner" {
  stranger = Walker.stranger(Gait { pace: 555, unevenness: 20, roll: 65, scuff: 30 })
  expect wearing(:member(:father), :boots) == "the usual boots"
  expect wearing(:member(:child), :boots) == "Otis's boots"
  expect wearing(:member(:child), :clogs) == "unfamiliar clogs"
  expect wearing(stranger, :heels) == "heels like Ada's"
}

// The member who has the most of a trait, or else the least.
fn extreme(quality: Trait, is_most: Bool) -> Member {
  ranked = Member.all.sorted_by(member => okafors().gait_of(member).get(quality))
  ranked[if is_most { 3 } else { 0 }]
}

test "a stranger's giveaway says which way the walk differs" {
  (quality, value, expected) = each(
    (Trait.pace, 830, "slower"),
    (Trait.pace, 500, "quicker"),
    (Trait.unevenness, 120, "more unevenly"),
    (Trait.unevenness, 0, "more evenly"),
    (Trait.roll, 165, "with a longer gap from heel to toe"),
    (Trait.roll, 45, "with a shorter gap from heel to toe"),
    (Trait.scuff, 195, "with more of a scuff"),
    (Trait.scuff, 0, "with less of a scuff"),
  )

  // Halfway from the member at one end of the trait to the value at its other end.
  model = extreme(quality, value == quality.least)
  var gait = okafors().gait_of(model)
  halfway = (gait.get(quality) + value) / 2
  match quality {
    :pace => gait.pace = halfway
    :unevenness => gait.unevenness = halfway
    :roll => gait.roll = halfway
    :scuff => gait.scuff = halfway
  }

  expect giveaway(gait, okafors())
    == "They walk most like {okafors().name_of(model)}, but {expected}."
}
