import random

test "a stranger changes the tell, and just as many traits as the likeness says" (
  seed: u32,
  model: Member,
  tell: Trait,
  likeness: Likeness,
) {
  var rng = random.new(seed)
  household = Household(:okafor, edit rng)
  gait = invent(household, model, tell, likeness, edit rng)
  changed = Trait.all.filter(quality => gait.get(quality) != household.gait_of(model).get(quality))
  expect changed.has(tell)
  expect changed.size == likeness.changed_traits
}

test "a changed trait can go either way, but never stays near" {
  var rng = random.new(1)
  var seen = Set<Int>()
  for _ in 0..2000 { seen.add(move_away(:roll, 85, 40, edit rng)) }
  expect seen.has(45) and seen.has(125) and seen.has(165)
  expect seen.size == 1 + 41
}

test "a walk that differs from a member's in one trait is put down to that member and trait" (
  seed: u32,
  model: Member,
  tell: Trait,
) {
  var rng = random.new(seed)
  household = Household(:okafor, edit rng)
  gait = invent(household, model, tell, :uncanny, edit rng)
  is_more = gait.get(tell) > household.gait_of(model).get(tell)
  expect resemblance(gait, household) == Resemblance { member: model, tell, is_more }
}

// With this seed, the father walks 500, 40, 45, 0 and the child 830, 80, 85, 65.
test "three notches in one trait are nearer than one notch in each of three" {
  var rng = random.new(1069)
  household = Household(:okafor, edit rng)
  gait = Gait { pace: 500, unevenness: 80, roll: 85, scuff: 65 }
  expect resemblance(gait, household) == Resemblance { member: :child, tell: :pace, is_more: false }
}
