// What a run of answers says about the dog: did she learn the walks, or only the shoes?
import ./block { Attempt }
import ./visit { Visit }

pub data Score { right: Int, total: Int }

pub fn score(attempts: [Attempt]) -> Score {
  Score { right: attempts.count(attempt => attempt.is_right()), total: attempts.size }
}

// How a dog who knew nothing but the shoes would have done on the same visits.
pub fn score_by_shoes(attempts: [Attempt]) -> Score {
  Score { right: attempts.count(attempt => not shoes_mislead(attempt.visit)), total: attempts.size }
}

pub table Condition | label: Str {
  own_shoes         | "Family in their own shoes"
  other_shoes       | "Family in other shoes"
  strangers         | "Strangers"
  other_floor       | "On carpet or stone"
  carrying          | "Carrying a bag"
}

pub fn Condition.covers(self, visit: Visit) -> Bool {
  match self {
    :own_shoes => not visit.is_stranger() and not shoes_mislead(visit)
    :other_shoes => not visit.is_stranger() and shoes_mislead(visit)
    :strangers => visit.is_stranger()
    :other_floor => visit.setting.floor != :wood
    :carrying => visit.setting.bag != :nothing
  }
}

pub fn score_in(condition: Condition, attempts: [Attempt]) -> Score {
  score(attempts.filter(attempt => condition.covers(attempt.visit)))
}

// Only these visits are evidence. On the others, the walk and the shoes give the same answer.
pub fn shoes_mislead(visit: Visit) -> Bool { visit.answer_by_shoes() != visit.right_answer() }

pub type Clue = walk | shoes | neither

// Which clue an answer followed, or none if the visit can't tell them apart.
pub fn clue_followed(attempt: Attempt) -> Clue? {
  if not shoes_mislead(attempt.visit) { return none }
  if attempt.is_right() { return :walk }
  if attempt.answer == attempt.visit.answer_by_shoes() { :shoes } else { :neither }
}

pub data Evidence { walk: Size, shoes: Size, neither: Size }

pub fn Evidence.total(self) -> Int { Int(@walk) + @shoes + @neither }

pub fn weigh(attempts: [Attempt]) -> Evidence {
  // Every misleading visit is counted once, and no other is.
  claim result.total() == attempts.count(attempt => shoes_mislead(attempt.visit))
  claim result.walk
    == attempts.count(attempt => shoes_mislead(attempt.visit) and attempt.is_right())
  claim result.shoes == attempts.count(
    attempt => shoes_mislead(attempt.visit) and attempt.answer == attempt.visit.answer_by_shoes()
  )

  var evidence = Evidence { walk: 0, shoes: 0, neither: 0 }
  for attempt in attempts {
    match clue_followed(attempt) else continue {
      :walk => evidence.walk += 1
      :shoes => evidence.shoes += 1
      :neither => evidence.neither += 1
    }
  }

  evidence
}

pub type Verdict = rhythm | nearly | shoes | unsure

pub fn Evidence.verdict(self) -> Verdict {
  // It takes two thirds to have learned the rhythm, and more than half to have learned the shoes.
  claim (result == :rhythm) == (@walk > 0 and @walk >= 2 * (@shoes + @neither))
  claim (result == :shoes) == (@shoes > @walk + @neither)

  if @total() == 0 { return :unsure }
  if 3 * @walk >= 2 * @total() { return :rhythm }
  if 2 * @shoes > @total() { return :shoes }
  if 2 * @walk >= @total() and @walk > @shoes { :nearly } else { :unsure }
}

// The shoes mislead just when a member isn't in their own, or a stranger is in a member's.
pub proof fn shoes_mislead_on_the_wrong_feet(visit: Visit) {
  claim shoes_mislead(visit) == match visit.walker {
    :member(member) => visit.setting.shoes != member.usual_shoes
    :stranger(_) => visit.setting.shoes is :slippers | :heels | :boots | :sneakers
  }
}

// The verdict is never unjust to a dog who knew every walk, and never flatters one who went by the
// shoes.
pub proof fn verdict_is_just(attempts: [Attempt]) {
  spec evidence = weigh(attempts)
  spec was_tested = attempts.any(attempt => shoes_mislead(attempt.visit))
  claim if was_tested and attempts.all(attempt => attempt.is_right()) {
    evidence.verdict() == :rhythm
  }

  claim if was_tested and attempts.all(it => it.answer == it.visit.answer_by_shoes()) {
    evidence.verdict() == :shoes
  }

  claim if evidence.verdict() is :rhythm | :nearly { evidence.walk > evidence.shoes }
  claim if evidence.verdict() == :shoes { evidence.shoes > evidence.walk }
}
