import random
import ./samples { known_household }
import ./stranger { invent }

test "a walk that differs from a member's in one trait is put down to that member and trait" (
  seed: u32,
  model: Member,
  tell: Trait,
) {
  var rng = random.new(seed)
  household = Household(:okafor, edit rng)
  gait = invent(household, model, tell, :uncanny, edit rng)
  is_more = gait.get(tell) > household.gait_of(model).get(tell)
  expect resemblance(gait, household) == Resemblance { member: model, tell, is_more }
}

// With this seed, the father walks 500, 40, 45, 0 and the child 830, 80, 85, 65.
test "three notches in one trait are nearer than one notch in each of three" {
  var rng = random.new(1069)
  household = Household(:okafor, edit rng)
  gait = Gait { pace: 500, unevenness: 80, roll: 85, scuff: 65 }
  expect resemblance(gait, household) == Resemblance { member: :child, tell: :pace, is_more: false }
}

// Each of these is just as near to Nana Bea, who comes first, as to Otis, who's quicker.
test "a tie goes to the member who differs in fewer traits, and then to the quicker walker" {
  (gait, member) = each(
    (Gait { pace: 775, unevenness: 0, roll: 165, scuff: 195 }, Member.gran),
    (Gait { pace: 775, unevenness: 80, roll: 125, scuff: 130 }, Member.father),
    (Gait { pace: 775, unevenness: 40, roll: 125, scuff: 195 }, Member.father),
  )
  expect resemblance(gait, known_household()).member == member
}
