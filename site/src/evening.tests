import random

fn visits_on(evening: Evening, seed: Int) -> List<Visit> {
  var rng = random.new(seed)
  household = Household(:okafor, edit rng)
  evening.draw_visits(household, edit rng)
}

test "everyone in the family comes at least once" (evening: Evening, seed: u32) {
  visits = visits_on(evening, seed)
  expect Member.all.all(member => visits.any(visit => visit.walker == :member(member)))
}

test "the shoes mislead more often as the week goes on" (seed: u32) {
  misleading = Evening.all.map(
    evening => visits_on(evening, seed).count(it => it.answer_by_shoes() != it.right_answer())
  )
  expect misleading == [5, 9, 9, 9, 12]
}

test "floors change from Wednesday, and bags come from Thursday" {
  (evening, floors, bags) = each(
    (Evening.monday, 1, 1),
    (Evening.tuesday, 1, 1),
    (Evening.wednesday, 3, 1),
    (Evening.thursday, 3, 3),
    (Evening.friday, 3, 3),
  )
  visits = visits_on(evening, 1) + visits_on(evening, 2) + visits_on(evening, 3)
  expect Set.of(visits.map(visit => visit.setting.floor)).size == floors
  expect Set.of(visits.map(visit => visit.setting.bag)).size == bags
}

test "no stranger wears the shoes of the member they walk most like" (evening: Evening, seed: u32) {
  var rng = random.new(seed)
  household = Household(:okafor, edit rng)
  for visit in evening.draw_visits(household, edit rng) {
    :stranger(gait) = visit.walker else continue
    expect owner_of(visit.setting.shoes) != stranger.resemblance(gait, household).member
  }
}

// There are 495 ways to place four strangers among twelve visits, so each should come up about 20
// times in 9,900 evenings.
test "the strangers' places are evenly spread over every possible order" {
  set_time_limit(120s)
  var times_seen = Map<List<Bool>, Int>()
  for seed in 0..9900 {
    times_seen.get_or_insert(visits_on(:tuesday, seed).map(visit => visit.is_stranger()), 0) += 1
  }

  expect times_seen.size == 495

  // With 494 degrees of freedom, chi-squared is over 600 about once in a thousand fair trials.
  expect times_seen.values().sum(times => (times - 20).pow(2)) / 20 < 600
}
