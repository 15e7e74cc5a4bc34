import random
import ./block { Block }
import ./evening { Evening }
import ./gait { Gait }
import ./household { Household }
import ./setting { Setting }
import ./visit { Answer, Walker }

fn attempt(walker: Walker, setting: Setting, answer: Answer) -> Attempt {
  Attempt { visit: Visit { walker, setting }, answer }
}

test "seven answers, counted by hand" {
  stranger = Walker.stranger(Gait { pace: 500, unevenness: 0, roll: 45, scuff: 0 })
  attempts = [
    attempt(:member(:gran), Setting { shoes: :slippers, floor: :stone }, :name(:gran)),
    attempt(:member(:gran), Setting { shoes: :boots, bag: :bottles }, :name(:gran)),
    attempt(:member(:child), Setting { shoes: :heels, floor: :carpet }, :name(:mother)),
    attempt(:member(:child), Setting { shoes: :clogs }, :bark),
    attempt(:member(:father), Setting { shoes: :heels }, :bark),
    attempt(stranger, Setting { shoes: :boots, floor: :stone }, :name(:father)),
    attempt(stranger, Setting { shoes: :wellies }, :bark),
  ]

  expect score(attempts) == Score { right: 3, total: 7 }
  expect score_by_shoes(attempts) == Score { right: 2, total: 7 }
  expect weigh(attempts) == Evidence { walk: 1, shoes: 3, neither: 1 }
  expect Condition.all.map(condition => score_in(condition, attempts)) == [
    Score { right: 1, total: 1 },
    Score { right: 1, total: 4 },
    Score { right: 1, total: 2 },
    Score { right: 1, total: 3 },
    Score { right: 1, total: 1 },
  ]
}

expect Evidence { walk: 6, shoes: 3, neither: 0 }.verdict() == :rhythm
expect Evidence { walk: 5, shoes: 4, neither: 0 }.verdict() == :nearly
expect Evidence { walk: 6, shoes: 6, neither: 0 }.verdict() == :unsure
expect Evidence { walk: 4, shoes: 5, neither: 0 }.verdict() == :shoes
expect Evidence { walk: 4, shoes: 0, neither: 5 }.verdict() == :unsure
expect Evidence { walk: 6, shoes: 5, neither: 1 }.verdict() == :nearly
expect weigh([]).verdict() == :unsure

test "giving one answer all evening is never taken for knowing the walks" (
  evening: Evening,
  answer: Answer,
  seed: u32,
) {
  var rng = random.new(seed)
  household = Household(:okafor, edit rng)
  attempts = Block(household, evening, edit rng).visits.map(visit => Attempt { visit, answer })
  expect weigh(attempts).verdict() != :rhythm
}
