// Inventing strangers' walks. Each is a family member's walk with something changed, so that no
// single trait is enough to guard the door by.
import random { Rng }
import ./gait { Gait, Trait }
import ./household { Household, Member }

// The brief's rule, with its minimum amounts written out apart from the code that keeps it.
pub spec fn is_strange(gait: Gait, household: Household) -> Bool {
  every member in Member.all { can_be_told_apart(gait, household.gait_of(member)) }
}

spec fn can_be_told_apart(a: Gait, b: Gait) -> Bool {
  (a.pace - b.pace).abs() >= 110
    or (a.unevenness - b.unevenness).abs() >= 40
    or (a.roll - b.roll).abs() >= 40
    or (a.scuff - b.scuff).abs() >= 65
}

// In how many traits two walks differ by the minimum.
spec fn clear_differences(a: Gait, b: Gait) -> Int {
  (if (a.pace - b.pace).abs() >= 110 { 1 } else { 0 })
    + (if (a.unevenness - b.unevenness).abs() >= 40 { 1 } else { 0 })
    + (if (a.roll - b.roll).abs() >= 40 { 1 } else { 0 })
    + (if (a.scuff - b.scuff).abs() >= 65 { 1 } else { 0 })
}

// The walk differs clearly from the nearest member's in just this many traits.
pub spec fn is_apart_by(traits: Int, gait: Gait, household: Household) -> Bool {
  (every member in Member.all { clear_differences(gait, household.gait_of(member)) >= traits })
    and any member in Member.all { clear_differences(gait, household.gait_of(member)) == traits }
}

// A changed trait is either borrowed from another member, or moved by at least so many half
// notches.
pub type Change = borrowed | moved(half_notches: Int)

pub table Likeness | changed_traits: Int | change: Change {
  distant          | 3                   | :borrowed
  similar          | 2                   | :moved(3)
  close            | 1                   | :moved(3)
  uncanny          | 1                   | :moved(2)
}

// Copies `model`'s walk, and changes `tell` and as many of the traits after it as `likeness` asks.
// The tell sets the stranger apart from the model. At least one trait stays the model's own, and
// that sets the stranger apart from the rest of the family.
pub fn invent(
  household: Household,
  model: Member,
  tell: Trait,
  likeness: Likeness,
  edit rng: Rng,
) -> Gait {
  claim is_strange(result, household)
  claim is_apart_by(likeness.changed_traits, result, household)

  match likeness.change {
    :borrowed => patch_together(household, model, tell, edit rng)
    :moved(half_notches) =>
      vary(household.gait_of(model), tell, likeness.changed_traits, half_notches, edit rng)
  }
}

fn vary(
  original: Gait,
  tell: Trait,
  changed_traits: Int,
  half_notches: Int,
  edit rng: Rng,
) -> Gait {
  var gait = original
  for quality in Trait.all {
    if (Int(quality) - Int(tell)).floor_mod(4) >= changed_traits { continue }
    distance = quality.notch * half_notches / 2
    gait = gait.changed(quality, move_away(quality, original.get(quality), distance, edit rng))
  }

  gait
}

// Takes one trait from each member, and so differs from each in the other three. Three traits that
// were only moved away from the model's could all land beside someone else's.
fn patch_together(household: Household, model: Member, tell: Trait, edit rng: Rng) -> Gait {
  claim every member in Member.all { clear_differences(result, household.gait_of(member)) == 3 }

  // The tell and the two traits after it change, which leaves the model the one before the tell.
  kept = (Int(tell) - 1).floor_mod(4)
  lenders = line_up(model, kept, edit rng)
  Gait {
    pace: household.gait_of(lenders[0]).pace,
    unevenness: household.gait_of(lenders[1]).unevenness,
    roll: household.gait_of(lenders[2]).roll,
    scuff: household.gait_of(lenders[3]).scuff,
  }
}

// The family in a random order, but for `model`, who stands at `place`.
fn line_up(model: Member, place: Int, edit rng: Rng) -> List<Member> {
  claim result.size == 4
  claim every later in 0..4 {
    every earlier in 0..later { result[earlier] != result[later] }
  }

  var members: List<Member> = [:gran, :mother, :father, :child]
  rng.shuffle(edit members)
  members.swap(members.find(model) else panic("everyone is in the line"), place)
  members
}

// Picks evenly among the trait's values that are at least `distance` from `value`.
fn move_away(quality: Trait, value: Int, distance: Int, edit rng: Rng) -> Int {
  require quality.least <= value <= quality.most()
  require 0 < 2 * distance <= quality.most() - quality.least
  claim quality.least <= result <= quality.most()
  claim (result - value).abs() >= distance

  below = max(0, value - distance - quality.least + 1)
  above = max(0, quality.most() - value - distance + 1)
  drawn = rng.below(below + above)
  if drawn < below { quality.least + drawn } else { quality.most() - (drawn - below) }
}
