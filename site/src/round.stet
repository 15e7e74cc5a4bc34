// One round of a lesson: a member's walk and a stranger's, which differ in just one trait.
import random { Rng }
import ./block { Attempt }
import ./chance { pick }
import ./evening { keeps_clues_apart }
import ./gait { Gait, Trait }
import ./household { Household, Member }
import ./lookalike { a_slight_change_leaves_one_good_guess, is_good_guess }
import ./setting { Bag, Floor, Setting, Shoes }
import ./stranger { is_strange }
import ./visit { Visit, Walker }

pub table Level | label: Str | half_notches: Int {
  easy          | "Easy"     | 4
  medium        | "Medium"   | 3
  hard          | "Hard"     | 2
}

fn Level.gap(self, quality: Trait) -> Int { (@half_notches * quality.notch).ceil_div(2) }

pub type Place = first | second

pub fn Place.other(self) -> Place {
  if self == :first { :second } else { :first }
}

// There's one setting for both walks, so their noise can't tell them apart.
pub data Round { member: Member, level: Level, stranger: Gait, setting: Setting, answer: Place }

// A lesson's rules for a round, with the gaps written out apart from the code that keeps them.
pub spec fn is_fair_round(round: Round, quality: Trait, household: Household) -> Bool {
  (pace, other, scuff) = match round.level {
    :easy => (220, 80, 130)
    :medium => (165, 60, 98)
    :hard => (110, 40, 65)
  }

  (a, b) = (household.gait_of(round.member), round.stranger)
  (a.pace - b.pace).abs() == (if quality == :pace { pace } else { 0 })
    and (a.unevenness - b.unevenness).abs() == (if quality == :unevenness { other } else { 0 })
    and (a.roll - b.roll).abs() == (if quality == :roll { other } else { 0 })
    and (a.scuff - b.scuff).abs() == (if quality == :scuff { scuff } else { 0 })
    and round.setting.shoes != round.member.usual_shoes
    and is_strange(round.stranger, household)
}

pub fn Round.new(household: Household, quality: Trait, level: Level, edit rng: Rng) -> Round {
  claim result.level == level and is_fair_round(result, quality, household)

  member = pick(Member.all, edit rng)
  own = household.gait_of(member)
  value = pick(values_apart(own.get(quality), quality, level), edit rng)
  setting = Setting {
    shoes: pick(Shoes.all.filter(shoes => shoes != member.usual_shoes), edit rng),
    floor: pick(Floor.all, edit rng),
    bag: pick(Bag.all, edit rng),
  }

  Round {
    member,
    level,
    stranger: own.changed(quality, value),
    setting,
    answer: pick(Place.all, edit rng),
  }
}

fn values_apart(value: Int, quality: Trait, level: Level) -> List<Int> {
  gap = level.gap(quality)
  [value - gap, value + gap].filter(other => quality.least <= other <= quality.most())
}

// No member is so near the middle of a range that a gap fits on neither side.
pub proof fn a_stranger_always_fits(
  household: Household,
  member: Member,
  quality: Trait,
  level: Level,
) {
  spec value = household.gait_of(member).get(quality)
  claim value - level.gap(quality) >= quality.least or value + level.gap(quality) <= quality.most()
}

// A lesson's strangers keep out of the shoes of whoever they walk like, as an evening's do.
pub proof fn a_fair_round_keeps_clues_apart(round: Round, quality: Trait, household: Household) {
  require is_fair_round(round, quality, household)
  claim keeps_clues_apart(round.visit(round.answer.other()), household)

  prove every other in Member.all {
    other == round.member or not is_good_guess(other, round.stranger, household)
  } by {
    a_slight_change_leaves_one_good_guess(round.stranger, household, round.member, other)
  }
}

pub fn Round.visit(self, place: Place) -> Visit {
  claim result.setting == @setting
  claim result.walker == if place == @answer { :member(@member) } else { :stranger(@stranger) }

  walker = if place == @answer { Walker.member(@member) } else { Walker.stranger(@stranger) }
  Visit { walker, setting: @setting }
}

// To choose a walk is to give it the member's name, as if it had come in the evening.
pub fn Round.attempt(self, chosen: Place) -> Attempt {
  claim result.visit == @visit(chosen)
  claim (result.reaction() == :thump) == (chosen == @answer)

  Attempt { visit: @visit(chosen), answer: :name(@member) }
}
