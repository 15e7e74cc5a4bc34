import random

test "each visit takes one answer, in its turn" {
  var rng = random.new(1)
  household = Household(:okafor, edit rng)
  var block = Block(household, :monday, edit rng)
  expect not block.answer(1, :bark)
  expect block.answer(0, :name(:gran))
  expect not block.answer(0, :bark)
  expect block.attempts() == [Attempt { visit: block.visits[0], answer: :name(:gran) }]

  for position in 1..12 {
    expect not block.is_finished()
    expect block.answer(position, :bark)
  }

  expect block.is_finished()
  expect not block.answer(12, :bark)
}
