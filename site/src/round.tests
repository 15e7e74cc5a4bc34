import random
import ./helpers { expect_even }
import ./samples { known_household }

fn many_rounds(quality: Trait, level: Level, count: Int) -> List<Round> {
  household = known_household()
  var rng = random.new(1), rounds = List<Round>()
  for _ in 0..count { rounds.push(Round(household, quality, level, edit rng)) }
  rounds
}

fn strangers_for(member: Member, quality: Trait, level: Level) -> List<Gait> {
  rounds = many_rounds(quality, level, 200).filter(round => round.member == member)
  var found = List<Gait>()
  for round in rounds {
    if not found.has(round.stranger) { found.push(round.stranger) }
  }

  found.sorted_by(gait => gait.get(quality))
}

test "Ada's stranger in a scuff lesson, and Otis's in a pace lesson, at each level" {
  for (level, scuffs, paces) in [
    (Level.easy, [195][..], [500][..]),
    (Level.medium, [163][..], [555][..]),
    (Level.hard, [0, 130][..], [610, 830][..]),
  ] {
    expect strangers_for(:mother, :scuff, level)
      == scuffs.map(scuff => Gait { pace: 610, unevenness: 40, roll: 85, scuff })
    expect strangers_for(:father, :pace, level)
      == paces.map(pace => Gait { pace, unevenness: 0, roll: 125, scuff: 130 })
  }
}

// This household has a member at each notch of each trait, as every household does.
test "every member has a stranger at every level, in any shoes but their own" {
  (quality, gaps) = each(
    (Trait.pace, [220, 165, 110]),
    (Trait.unevenness, [80, 60, 40]),
    (Trait.roll, [80, 60, 40]),
    (Trait.scuff, [130, 98, 65]),
  )
  household = known_household()
  for i, level in Level.all {
    rounds = many_rounds(quality, level, 1000)
    expect_even(rounds.map(round => (round.member, round.setting.shoes)), 4 * 5)
    for round in rounds {
      expect round.setting.shoes != round.member.usual_shoes
      expect Trait.all.map(
        it => (round.stranger.get(it) - household.gait_of(round.member).get(it)).abs()
      ) == Trait.all.map(it => if it == quality { gaps[i] } else { 0 })
    }
  }
}

test "neither the setting, the member nor the way that the stranger differs says who's first" {
  rounds = many_rounds(:scuff, :hard, 20_000)
  expect_even(rounds.map(round => (round.member, round.setting, round.answer)), 4 * 45 * 2)

  adas = rounds.filter(round => round.member == :mother)
  expect_even(adas.map(round => (round.stranger.scuff, round.answer)), 2 * 2)
}
