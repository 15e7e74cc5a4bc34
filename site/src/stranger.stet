// Strangers' walks. Each is a family member's walk with something changed, so that no single trait
// is enough to guard the door by.
import random { Rng }
import ./gait { Gait, Trait }
import ./household { Household, Member }

// The brief's rule, with its minimum amounts written out apart from the code that keeps it.
pub spec fn is_strange(gait: Gait, household: Household) -> Bool {
  every member in Member.all { can_be_told_apart(gait, household.gait_of(member)) }
}

spec fn can_be_told_apart(a: Gait, b: Gait) -> Bool {
  (a.pace - b.pace).abs() >= 110
    or (a.unevenness - b.unevenness).abs() >= 40
    or (a.roll - b.roll).abs() >= 40
    or (a.scuff - b.scuff).abs() >= 65
}

// How many traits a stranger changes, and by at least how many half notches.
pub table Likeness | changed_traits: Int | half_notches: Int {
  distant          | 3                   | 3
  similar          | 2                   | 3
  close            | 1                   | 3
  uncanny          | 1                   | 2
}

// Copies `model`'s walk, and changes `tell` and as many of the traits after it as `likeness` asks.
// The tell sets the stranger apart from the model. At least one trait stays the model's own, and
// that sets the stranger apart from the rest of the family.
pub fn invent(
  household: Household,
  model: Member,
  tell: Trait,
  likeness: Likeness,
  edit rng: Rng,
) -> Gait {
  claim is_strange(result, household)

  original = household.gait_of(model)
  Gait {
    pace: vary(original, :pace, tell, likeness, edit rng),
    unevenness: vary(original, :unevenness, tell, likeness, edit rng),
    roll: vary(original, :roll, tell, likeness, edit rng),
    scuff: vary(original, :scuff, tell, likeness, edit rng),
  }
}

fn vary(original: Gait, quality: Trait, tell: Trait, likeness: Likeness, edit rng: Rng) -> Int {
  value = original.get(quality)
  if (Int(quality) - Int(tell)).floor_mod(4) >= likeness.changed_traits { return value }
  move_away(quality, value, quality.notch * likeness.half_notches / 2, edit rng)
}

// Picks evenly among the trait's values that are at least `distance` from `value`.
fn move_away(quality: Trait, value: Int, distance: Int, edit rng: Rng) -> Int {
  require quality.least <= value <= quality.most()
  require 0 < 2 * distance <= quality.most() - quality.least
  claim quality.least <= result <= quality.most()
  claim (result - value).abs() >= distance

  below = max(0, value - distance - quality.least + 1)
  above = max(0, quality.most() - value - distance + 1)
  pick = rng.below(below + above)
  if pick < below { quality.least + pick } else { quality.most() - (pick - below) }
}

// The member that a stranger is most easily taken for, and the trait that best gives them away.
pub data Resemblance { member: Member, tell: Trait, is_more: Bool }

pub fn resemblance(gait: Gait, household: Household) -> Resemblance {
  member = Member.all.min_by(
    each => Trait.all.sum(quality => percent_of_notch(gait, household.gait_of(each), quality))
  ) else panic("a household has members")

  closest = household.gait_of(member)
  tell = Trait.all.max_by(quality => percent_of_notch(gait, closest, quality))
    else panic("a walk has traits")
  Resemblance { member, tell, is_more: gait.get(tell) > closest.get(tell) }
}

fn percent_of_notch(a: Gait, b: Gait, quality: Trait) -> Int {
  100 * (a.get(quality) - b.get(quality)).abs() / quality.notch
}
