import random
import ./helpers { each_of, expect_even }
import ./link
import ./samples { known_link }
import ./visit { Answer }

fn deal_from_seed(evening: Evening, seed: Int) -> List<Visit> {
  var rng = random.new(seed)
  household = Household(:okafor, edit rng)
  evening.draw_visits(household, edit rng)
}

test "everyone in the family comes at least once" (evening: Evening, seed: u32) {
  visits = deal_from_seed(evening, seed)
  expect Member.all.all(member => visits.any(visit => visit.walker == :member(member)))
}

test "the shoes mislead more often as the week goes on" (seed: u32) {
  misleading = Evening.all.map(
    evening => deal_from_seed(evening, seed).count(it => it.answer_by_shoes() != it.right_answer())
  )
  expect misleading == [7, 9, 9, 9, 11]
}

test "floors change from Wednesday, and bags come from Thursday" {
  (evening, floors, bags) = each(
    (Evening.monday, 1, 1),
    (Evening.tuesday, 1, 1),
    (Evening.wednesday, 3, 1),
    (Evening.thursday, 3, 3),
    (Evening.friday, 3, 3),
  )
  visits = deal_from_seed(evening, 1) + deal_from_seed(evening, 2) + deal_from_seed(evening, 3)
  expect Set.of(visits.map(visit => visit.setting.floor)).size == floors
  expect Set.of(visits.map(visit => visit.setting.bag)).size == bags
}

fn many_draws_of(evening: Evening) -> List<List<Visit>> {
  List.filled_by(3000, seed => deal_from_seed(evening, seed))
}

test "every floor and bag is as likely for a stranger as for each member, in any shoes" {
  (evening, kinds) = each(
    (Evening.monday, 1),
    (Evening.tuesday, 1),
    (Evening.wednesday, 3),
    (Evening.thursday, 9),
    (Evening.friday, 9),
  )
  var drawn = Map<(Answer, Shoes), List<(Floor, Bag)>>()
  for visit in many_draws_of(evening).flat_map(visits => visits) {
    Setting { shoes, floor, bag } = visit.setting
    drawn.get_or_insert((visit.right_answer(), shoes), []).push((floor, bag))
  }

  for _, floors_and_bags in drawn { expect_even(floors_and_bags, kinds) }
}

test "one stranger's floor and bag say nothing of the next one's" {
  (evening, kinds) = each((Evening.wednesday, 3), (Evening.thursday, 9), (Evening.friday, 9))
  pairs = many_draws_of(evening).map(visits => {
    strangers = visits.filter(visit => visit.is_stranger())
    strangers[..2].map(visit => (visit.setting.floor, visit.setting.bag))
  })

  expect_even(pairs, kinds * kinds)
}

test "neither the strangers nor the family favor one of the house's pairs, or one of the new" {
  evening = each_of(Evening.all)
  is_stranger = each(true, false)
  worn = many_draws_of(evening)
    .flat_map(visits => visits.filter(visit => visit.is_stranger() == is_stranger))
    .map(visit => visit.setting.shoes)
  expect_even(worn.filter(shoes => shoes is not :clogs | :wellies), 4)
  expect_even(worn.filter(shoes => shoes is :clogs | :wellies), 2)
}

test "a walk's place in the evening says nothing of which member it is, or whose shoes they wear" {
  draws = many_draws_of(each_of(Evening.all))
  var places = Map<(Answer, Answer), List<Int>>()
  for visits in draws {
    for place, visit in visits {
      places.get_or_insert((visit.right_answer(), visit.answer_by_shoes()), []).push(place)
    }
  }

  for _, seen in places { expect_even(seen, 12) }
}

test "the family wear their own shoes, one another's and new ones as each evening says" (
  seed: u32,
) {
  mixes = Evening.all.map(evening => {
    family = deal_from_seed(evening, seed).filter(visit => not visit.is_stranger())
    own = family.count(visit => visit.answer_by_shoes() == visit.right_answer())
    new = family.count(visit => visit.answer_by_shoes() == :bark)
    (own, family.size - own - new, new)
  })

  expect mixes == [(4, 3, 1), (2, 4, 2), (2, 4, 2), (2, 4, 2), (0, 6, 2)]
}

test "three strangers wear shoes like the family's, and one wears unfamiliar ones" (
  evening: Evening,
  seed: u32,
) {
  strangers = deal_from_seed(evening, seed).filter(visit => visit.is_stranger())
  expect strangers.size == 4
  expect strangers.count(visit => visit.setting.shoes is :clogs | :wellies) == 1
}

test "on Thursday and Friday, each trait is all that gives one of the strangers away" (seed: u32) {
  var rng = random.new(seed), tells = Set<Trait>()
  household = Household(:okafor, edit rng)
  for visit in each(Evening.thursday, Evening.friday).draw_visits(household, edit rng) {
    :stranger(gait) = visit.walker else continue
    for member in Member.all {
      changed = Trait.all.filter(it => gait.get(it) != household.gait_of(member).get(it))
      if changed is [tell] { tells.add(tell) }
    }
  }

  expect tells.size == 4
}

test "no stranger wears the shoes of the member they walk most like" (evening: Evening, seed: u32) {
  var rng = random.new(seed)
  household = Household(:okafor, edit rng)
  for visit in evening.draw_visits(household, edit rng) {
    :stranger(gait) = visit.walker else continue
    expect owner_of(visit.setting.shoes) != lookalike.resemblance(gait, household).member
  }
}

// All the shoes that a stranger with this walk comes in, over many deals to the link's family.
fn shoes_worn(gait: Gait, family: Str, evening: Evening, deals: Int) -> List<Shoes> {
  household = link.parse(family) else panic("the link can't be read")
  var rng = random.new(1), worn = Set<Shoes>()
  for _ in 0..deals {
    strangers = evening.draw_visits(household, edit rng).filter(visit => visit.is_stranger())
    expect strangers.map(visit => visit.answer_by_shoes() == :bark).sorted()
      == [false, false, false, true]
    for visit in strangers {
      if visit.walker == :stranger(gait) { worn.add(visit.setting.shoes) }
    }
  }

  Shoes.all.filter(shoes => worn.has(shoes))
}

test "a stranger who's as near to Otis as to Ada comes in neither's shoes" {
  gait = each(
    Gait { pace: 500, unevenness: 0, roll: 165, scuff: 65 },
    Gait { pace: 830, unevenness: 40, roll: 125, scuff: 0 },
  )
  expect shoes_worn(gait, known_link, each(Evening.monday, Evening.tuesday), 1000)
    == [:slippers, :sneakers, :clogs, :wellies]
}

test "a stranger who's as near to all four comes only in unfamiliar shoes, and the mix holds" {
  gait = Gait { pace: 830, unevenness: 120, roll: 165, scuff: 0 }
  family = "okafor-830040045065-500080165130-610120125195-720000085000"
  expect shoes_worn(gait, family, each(Evening.monday, Evening.tuesday), 1000) == [:clogs, :wellies]
}

test "a stranger who's nearest to Ada and has two of Nana Bea's times comes in neither's shoes" {
  set_time_limit(120s)
  gait = Gait { pace: 500, unevenness: 80, roll: 165, scuff: 187 }
  family = "okafor-720080165065-610040125195-830000085130-500120045000"
  worn = shoes_worn(gait, family, :wednesday, 200_000)
  expect worn.filter(shoes => shoes is not :clogs | :wellies) == [:boots, :sneakers]
}

// The first trait's notches can go in the members' order, since nothing depends on who's who.
fn every_household() -> List<Household> {
  orders = List
    .filled_by(256, n => [n % 4, n / 4 % 4, n / 16 % 4, n / 64])
    .filter(order => Set.of(order).size == 4)
  var households = List<Household>()
  for unevenness in orders {
    for roll in orders {
      for scuff in orders {
        gaits = List.filled_by(4, i => Gait {
          pace: 500 + 110 * i,
          unevenness: 40 * unevenness[i],
          roll: 45 + 40 * roll[i],
          scuff: 65 * scuff[i],
        })

        households.push(
          Household.of_gaits(:okafor, [gaits[0], gaits[1], gaits[2], gaits[3]])
            else panic("everyone has notches of their own")
        )
      }
    }
  }

  households
}

// A walk that can't be disguised is drawn again, which would never end if a family had no others.
test "every evening can be dealt to every family" {
  set_time_limit(120s)
  evening = each_of(Evening.all)
  households = every_household()
  expect households.size == 24 * 24 * 24
  var rng = random.new(1)
  for household in households {
    for tell in Trait.all {
      (_, shoes) = disguised_stranger(household, tell, plan(evening).likeness, edit rng)
      expect owner_of(shoes) is not none
    }
  }
}

// With this seed, a Monday stranger once walked 612, 41, 126, 195 to a member's 610, 40, 125, 130.
test "a stranger who is far from one member isn't left close to another" {
  var rng = random.new(502)
  household = Household(:okafor, edit rng)
  for visit in Evening.monday.draw_visits(household, edit rng) {
    :stranger(gait) = visit.walker else continue
    for member in Member.all {
      own = household.gait_of(member)
      expect Trait.all.count(it => (gait.get(it) - own.get(it)).abs() >= it.notch) == 3
    }
  }
}

// For each of 800 strangers, the differences from the nearest member added up, in percent of the
// minimum.
fn distances_on(evening: Evening) -> List<Int> {
  var rng = random.new(1), distances = List<Int>()
  for _ in 0..200 {
    household = Household(:okafor, edit rng)
    for visit in evening.draw_visits(household, edit rng) {
      :stranger(gait) = visit.walker else continue
      to_each = Member.all.map(member => {
        own = household.gait_of(member)
        Trait.all.sum(it => 100 * (gait.get(it) - own.get(it)).abs() / it.notch)
      })

      distances.push(to_each.min() else panic("a household has members"))
    }
  }

  distances
}

test "the strangers come closer to the family on each evening from Wednesday" {
  week = Evening.all.map(distances_on)
  least = week.filter_map(distances => distances.min())
  expect least[..2] == [300, 300] and least[3..] == [149, 100]

  // Wednesday's least takes two traits landing exactly on one member's, which is too rare to see.
  expect 200 <= least[2] < 210

  totals = week.map(distances => distances.sum())
  expect min(totals[0], totals[1]) > totals[2] > totals[3] > totals[4]
}

// There are 495 ways to place four strangers among twelve visits, so each should come up about 20
// times in 9,900 evenings.
test "the strangers' places are evenly spread over every possible order, on each evening" {
  set_time_limit(120s)
  evening = each_of(Evening.all)
  var times_seen = Map<List<Bool>, Int>()
  for seed in 0..9900 {
    times_seen.get_or_insert(
      deal_from_seed(evening, seed).map(visit => visit.is_stranger()),
      0,
    ) += 1
  }

  expect times_seen.size == 495

  // With 494 degrees of freedom, chi-squared is over 600 about once in a thousand fair trials.
  expect times_seen.values().sum(times => (times - 20).pow(2)) / 20 < 600
}
