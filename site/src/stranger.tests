import random

test "a stranger changes the tell, and just as many traits as the likeness says" (
  seed: u32,
  model: Member,
  tell: Trait,
  likeness: Likeness,
) {
  var rng = random.new(seed)
  household = Household(:okafor, edit rng)
  gait = invent(household, model, tell, likeness, edit rng)
  changed = Trait.all.filter(quality => gait.get(quality) != household.gait_of(model).get(quality))
  expect changed.has(tell)
  expect changed.size == likeness.changed_traits
}

test "a changed trait can go either way, but never stays near" {
  var rng = random.new(1)
  var seen = Set<Int>()
  for _ in 0..2000 { seen.add(move_away(:roll, 85, 40, edit rng)) }
  expect seen.has(45) and seen.has(125) and seen.has(165)
  expect seen.size == 1 + 41
}
