// Judging which of the family a stranger walks like.
import ./gait { Gait, Trait }
import ./household { Household, Member, members_differ_in_every_trait }
import ./stranger { is_strange }

// In how many traits two walks differ at all.
spec fn differences(a: Gait, b: Gait) -> Int {
  (if a.pace != b.pace { 1 } else { 0 })
    + (if a.unevenness != b.unevenness { 1 } else { 0 })
    + (if a.roll != b.roll { 1 } else { 0 })
    + (if a.scuff != b.scuff { 1 } else { 0 })
}

// What a minimum difference in any trait adds to a `distance`. Each of the minimums divides it, so
// nothing has to be rounded. Only claims use it.
const one_minimum = 5720

// The four differences added up exactly, each as a share of its minimum.
spec fn distance(a: Gait, b: Gait) -> Int {
  one_minimum / 110 * (a.pace - b.pace).abs()
    + one_minimum / 40 * (a.unevenness - b.unevenness).abs()
    + one_minimum / 40 * (a.roll - b.roll).abs()
    + one_minimum / 65 * (a.scuff - b.scuff).abs()
}

// The rhythm alone could lead to naming this member: nobody is nearer, or two of the times are
// exactly theirs.
pub spec fn is_good_guess(member: Member, gait: Gait, household: Household) -> Bool {
  own = household.gait_of(member)
  differences(gait, own) <= 2 or every other in Member.all {
    distance(gait, own) <= distance(gait, household.gait_of(other))
  }
}

// The member that a stranger is most easily taken for, and the trait that best gives them away.
pub data Resemblance { member: Member, tell: Trait, is_more: Bool }

pub fn resemblance(gait: Gait, household: Household) -> Resemblance {
  // Someone who walks just like a member, except for one thing, is put down to that member.
  claim every member: Member {
    if differences(gait, household.gait_of(member)) == 1 { result.member == member }
  }

  // What's said to give a stranger away is large enough to hear, and is the way that it's said to
  // be.
  spec gap = gait.get(result.tell) - household.gait_of(result.member).get(result.tell)
  claim if is_strange(gait, household) {
    if result.is_more { gap >= result.tell.notch } else { -gap >= result.tell.notch }
  }

  member = Member.all.min_by(each => remoteness(gait, household.gait_of(each)))
    else panic("a household has members")

  prove every model in Member.all {
    model == member or differences(gait, household.gait_of(model)) != 1
  } by {
    a_near_copy_is_nearest(gait, household, model, member)
  }

  closest = household.gait_of(member)
  tell = Trait.all.max_by(quality => percent_of_notch(gait, closest, quality))
    else panic("a walk has traits")
  Resemblance { member, tell, is_more: gait.get(tell) > closest.get(tell) }
}

// The members that nobody would take this stranger for by rhythm. There may be none.
pub fn unlike_members(gait: Gait, household: Household) -> List<Member> {
  claim every member in result {
    not is_good_guess(member, gait, household) and member != resemblance(gait, household).member
  }

  nearest = remoteness(gait, household.gait_of(resemblance(gait, household).member))
  Member.all.filter(member => {
    theirs = remoteness(gait, household.gait_of(member))
    theirs.is_surely_further_than(nearest) and theirs.changed_traits > 2
  })
}

// How far a walk is from a member's. These compare in the order of their fields, so a tie goes to
// the member who differs in fewer traits, and then to the quicker walker. If it went to the first
// member, strangers would shun her shoes.
data Remoteness {
  // The four differences added up, each as a percentage of its minimum and rounded down.
  percent: Int,
  changed_traits: Int,
  members_pace: Int,
}

Remoteness is Ordered

// Rounding takes less than 1 from each of four percentages, so it can put two members who tie this
// far apart.
const rounding_error = 3

fn Remoteness.is_surely_further_than(self, other: Remoteness) -> Bool {
  @percent > other.percent + rounding_error
}

fn remoteness(gait: Gait, own: Gait) -> Remoteness {
  claim one_minimum * result.percent
    <= 100 * distance(gait, own)
    < one_minimum * (result.percent + rounding_error + 1)
  claim result.changed_traits == differences(gait, own)

  Remoteness {
    percent: Trait.all.sum(quality => percent_of_notch(gait, own, quality)),
    changed_traits: Trait.all.count(quality => gait.get(quality) != own.get(quality)),
    members_pace: own.pace,
  }
}

proof fn a_near_copy_is_nearest(gait: Gait, household: Household, model: Member, other: Member) {
  spec own = household.gait_of(model)
  claim if model != other and differences(gait, own) == 1 {
    remoteness(gait, own) < remoteness(gait, household.gait_of(other))
  }

  if model != other { members_differ_in_every_trait(household, model, other) }
}

// Everyone else is at least three minimum differences away, and has at most one of the times.
pub proof fn a_slight_change_leaves_one_good_guess(
  gait: Gait,
  household: Household,
  model: Member,
  other: Member,
) {
  spec own = household.gait_of(model)
  claim if model != other
      and differences(gait, own) == 1
      and distance(gait, own) < 3 * one_minimum {
    not is_good_guess(other, gait, household)
  }

  if model != other { members_differ_in_every_trait(household, model, other) }
}

fn percent_of_notch(a: Gait, b: Gait, quality: Trait) -> Int {
  100 * (a.get(quality) - b.get(quality)).abs() / quality.notch
}
