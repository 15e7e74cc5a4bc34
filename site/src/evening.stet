// The five evenings of the week, and who comes up the stairs on each.
import random { Rng }
import ./chance { pick }
import ./gait { Gait, Trait }
import ./household { Household, Member, owner_of }
import ./lookalike { is_good_guess }
import ./setting { Bag, Floor, Setting, Shoes }
import ./stranger { Likeness, is_apart_by, is_strange }
import ./visit { Visit }

pub const family_count = 8
pub const stranger_count = 4
pub const visit_count = family_count + stranger_count

pub table Evening | day: Str    | title: Str {
  monday          | "Monday"    | "A quiet night"
  tuesday         | "Tuesday"   | "The great shoe muddle"
  wednesday       | "Wednesday" | "The builders are in"
  thursday        | "Thursday"  | "Shopping day"
  friday          | "Friday"    | "The party"
}

pub fn Evening.next(self) -> Evening? { Evening.all.get(Int(self) + 1) }

// Of the family's visits, `own` are in their own shoes, `borrowed` are in one another's, and the
// rest are in new ones. Of the strangers, `disguised` wear shoes like the family's.
data Plan { own: Int, borrowed: Int, disguised: Int, likeness: Likeness }

table plan(evening: Evening) -> Plan {
  :monday    => Plan { own: 4, borrowed: 3, disguised: 3, likeness: :distant }
  :tuesday   => Plan { own: 2, borrowed: 4, disguised: 3, likeness: :distant }
  :wednesday => Plan { own: 2, borrowed: 4, disguised: 3, likeness: :similar }
  :thursday  => Plan { own: 2, borrowed: 4, disguised: 3, likeness: :close }
  :friday    => Plan { own: 0, borrowed: 6, disguised: 3, likeness: :uncanny }
}

pub spec fn is_fair(visit: Visit, household: Household) -> Bool {
  if visit.walker is :stranger(gait) { is_strange(gait, household) } else { true }
}

// What each evening's introduction says of its strangers, written out apart from its plan.
pub spec fn is_as_hard_as_promised(visit: Visit, evening: Evening, household: Household) -> Bool {
  traits = match evening {
    :monday | :tuesday => 3
    :wednesday => 2
    :thursday | :friday => 1
  }

  if visit.walker is :stranger(gait) { is_apart_by(traits, gait, household) } else { true }
}

spec fn is_in_new_shoes(visit: Visit) -> Bool { visit.setting.shoes is :clogs | :wellies }

spec fn is_in_own_shoes(visit: Visit) -> Bool {
  visit.walker is :member(member) and visit.setting.shoes == member.usual_shoes
}

// Each evening's mix of shoes, written out apart from its plan. The other visits are in shoes like
// the family's that aren't the walker's own.
spec fn has_promised_mix(visits: [Visit], evening: Evening) -> Bool {
  (own, new) = match evening {
    :monday => (4, 1)
    :tuesday | :wednesday | :thursday => (2, 2)
    :friday => (0, 2)
  }

  visits.count(visit => is_in_own_shoes(visit)) == own
    and visits.count(visit => not visit.is_stranger() and is_in_new_shoes(visit)) == new
    and visits.count(visit => visit.is_stranger() and is_in_new_shoes(visit)) == 1
}

// Family and strangers both come in new shoes, and both come in shoes like the family's.
spec fn shoes_settle_nothing(visits: [Visit]) -> Bool {
  visits.any(visit => visit.is_stranger() and is_in_new_shoes(visit))
    and visits.any(visit => visit.is_stranger() and not is_in_new_shoes(visit))
    and visits.any(visit => not visit.is_stranger() and is_in_new_shoes(visit))
    and visits.any(visit => not visit.is_stranger() and not is_in_new_shoes(visit))
}

proof fn mix_settles_nothing(visits: [Visit], evening: Evening) {
  require visits.size == 12 and visits.count(visit => visit.is_stranger()) == 4
  require has_promised_mix(visits, evening)
  claim shoes_settle_nothing(visits)

  prove visits.count(visit => not visit.is_stranger()) == 8
}

// Naming a member who's a good guess by rhythm, or whom the page says that a stranger walks most
// like, is never also naming the shoes' owner.
pub spec fn keeps_clues_apart(visit: Visit, household: Household) -> Bool {
  if visit.walker is :stranger(gait) {
    visit.setting.shoes != lookalike.resemblance(gait, household).member.usual_shoes
      and every member in Member.all {
        if is_good_guess(member, gait, household) { visit.setting.shoes != member.usual_shoes }
      }
  } else {
    true
  }
}

pub fn Evening.draw_visits(self, household: Household, edit rng: Rng) -> List<Visit> {
  claim result.size == 12 and result.count(visit => visit.is_stranger()) == 4
  claim every visit in result { is_fair(visit, household) }
  claim every visit in result { is_as_hard_as_promised(visit, self, household) }
  claim every visit in result { keeps_clues_apart(visit, household) }
  claim has_promised_mix(result, self)
  claim shoes_settle_nothing(result)

  // The order is a shuffle's, which nothing rearranges afterward.
  claim any Rng.shuffle<Visit>(_, shuffled) returned _ { shuffled == result }

  family = @family_visits(edit rng)
  strangers = @stranger_visits(household, edit rng)
  prove family.count(visit => visit.is_stranger()) == 0
  prove family.count(visit => visit.is_stranger() and is_in_new_shoes(visit)) == 0
  prove family.count(visit => not visit.is_stranger() and is_in_new_shoes(visit))
    == family.count(visit => is_in_new_shoes(visit))
  prove strangers.count(visit => is_in_own_shoes(visit)) == 0
  prove strangers.count(visit => not visit.is_stranger() and is_in_new_shoes(visit)) == 0
  prove strangers.count(visit => visit.is_stranger() and is_in_new_shoes(visit)) == 1
  var visits = family + strangers
  prove has_promised_mix(visits, self)
  rng.shuffle(edit visits)
  proof mix_settles_nothing(visits, self)
  visits
}

fn Evening.family_visits(self, edit rng: Rng) -> List<Visit> {
  claim result.size == family_count and result.all(visit => not visit.is_stranger())
  claim result.count(visit => is_in_own_shoes(visit)) == plan(self).own
  claim result.count(visit => is_in_new_shoes(visit))
    == family_count - plan(self).own - plan(self).borrowed

  // Everyone comes at least once. The other turns are drawn freely, so counting doesn't name them.
  var members = Member.all.map(member => member)
  while members.size < family_count { members.push(pick(Member.all, edit rng)) }
  rng.shuffle(edit members)

  var visits = List<Visit>()
  for turn in 0..family_count {
    invariant visits.count(visit => is_in_own_shoes(visit)) == min(turn, plan(self).own)
    invariant visits.count(visit => is_in_new_shoes(visit))
      == max(0, turn - plan(self).own - plan(self).borrowed)

    member = members[turn]
    shoes = if turn < plan(self).own {
      member.usual_shoes
    } else if turn < plan(self).own + plan(self).borrowed {
      anothers_shoes(member, edit rng)
    } else {
      new_shoes(edit rng)
    }

    visits.push(Visit { walker: :member(member), setting: @setting_for(shoes, edit rng) })
  }

  visits
}

fn Evening.stranger_visits(self, household: Household, edit rng: Rng) -> List<Visit> {
  claim result.size == stranger_count and result.all(visit => visit.is_stranger())
  claim every visit in result { is_fair(visit, household) }
  claim every visit in result { is_as_hard_as_promised(visit, self, household) }
  claim every visit in result { keeps_clues_apart(visit, household) }
  claim result.count(visit => is_in_new_shoes(visit)) == stranger_count - plan(self).disguised

  // Each trait is one stranger's tell.
  var tells = Trait.all.map(tell => tell)
  rng.shuffle(edit tells)

  var visits = List<Visit>()
  for turn in 0..stranger_count {
    (gait, shoes) = if turn < plan(self).disguised {
      disguised_stranger(household, tells[turn], plan(self).likeness, edit rng)
    } else {
      (any_stranger(household, tells[turn], plan(self).likeness, edit rng), new_shoes(edit rng))
    }

    visits.push(Visit { walker: :stranger(gait), setting: @setting_for(shoes, edit rng) })
  }

  visits
}

fn any_stranger(household: Household, tell: Trait, likeness: Likeness, edit rng: Rng) -> Gait {
  model = pick(Member.all, edit rng)
  stranger.invent(household, model, tell, likeness, edit rng)
}

// A disguise is never the shoes of a member that the stranger walks like. If it were, a near miss
// on the rhythm would be blamed on the shoes. A walk that's like all four is drawn again.
fn disguised_stranger(
  household: Household,
  tell: Trait,
  likeness: Likeness,
  edit rng: Rng,
) -> (Gait, Shoes) {
  claim is_strange(result.0, household)
    and is_apart_by(likeness.changed_traits, result.0, household)
  claim any owner in lookalike.unlike_members(result.0, household) { result.1 == owner.usual_shoes }

  loop {
    gait = any_stranger(household, tell, likeness, edit rng)
    owners = lookalike.unlike_members(gait, household)
    if not owners.is_empty() { return (gait, pick(owners, edit rng).usual_shoes) }
  }
}

// Floors and bags are drawn without knowing the walker, so they give nobody away.
fn Evening.setting_for(self, shoes: Shoes, edit rng: Rng) -> Setting {
  floor = if self is :monday | :tuesday { Floor.wood } else { pick(Floor.all, edit rng) }
  bag = if self is :thursday | :friday { pick(Bag.all, edit rng) } else { Bag.nothing }
  Setting { shoes, floor, bag }
}

fn anothers_shoes(member: Member, edit rng: Rng) -> Shoes {
  claim result != member.usual_shoes and result is not :clogs | :wellies

  pick(Member.all.filter(other => other != member), edit rng).usual_shoes
}

fn new_shoes(edit rng: Rng) -> Shoes {
  claim result is :clogs | :wellies

  pick(Shoes.all.filter(shoes => owner_of(shoes) is none), edit rng)
}
