import random

test "each trait's four notches go to four different people" (seed: u32) {
  var rng = random.new(seed)
  gaits = Household(:okafor, edit rng).gaits
  expect gaits.map(gait => gait.pace).sorted() == [500, 610, 720, 830]
  expect gaits.map(gait => gait.unevenness).sorted() == [0, 40, 80, 120]
  expect gaits.map(gait => gait.roll).sorted() == [45, 85, 125, 165]
  expect gaits.map(gait => gait.scuff).sorted() == [0, 65, 130, 195]
}

test "households seldom walk alike" {
  var rng = random.new(1)
  var seen = Set<List<Gait>>()
  for _ in 0..100 { seen.add(Household(:okafor, edit rng).gaits) }
  expect seen.size >= 99
}

expect owner_of(:boots) == Member.father
expect owner_of(:clogs) is none
