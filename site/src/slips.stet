// The strangers who were taken for family, and the traits that should have given them away.
import ./block { Attempt }
import ./evening { is_fair }
import ./gait { Gait, Trait }
import ./household { Household }

pub fn strangers_let_in(attempts: [Attempt]) -> Int {
  claim result == attempts.count(attempt => attempt.visit.is_stranger() and attempt.answer != :bark)

  attempts.count(attempt => attempt.reaction() == :startled)
}

// How many of those strangers differ by the minimum in this trait from the member who was named.
pub fn times_missed(quality: Trait, attempts: [Attempt], household: Household) -> Int {
  claim result == attempts.count(
    attempt => attempt.visit.walker is :stranger(gait)
      and attempt.answer is :name(named)
      and differ_by_minimum(quality, gait, household.gait_of(named))
  )

  attempts.count(attempt => was_missed(quality, attempt, household))
}

// A tie goes to the first trait.
pub fn most_missed(attempts: [Attempt], household: Household) -> Trait {
  spec most = times_missed(result, attempts, household)
  claim every other in Trait.all {
    times = times_missed(other, attempts, household)
    if Int(other) < Int(result) { times < most } else { times <= most }
  }

  Trait.all.min_by(quality => (-times_missed(quality, attempts, household), Int(quality)))
    else panic("a walk has traits")
}

// Nobody is sent to practice a trait that they never missed.
pub proof fn the_lesson_is_called_for(attempts: [Attempt], household: Household) {
  require every attempt in attempts { is_fair(attempt.visit, household) }
  claim if strangers_let_in(attempts) > 0 {
    times_missed(most_missed(attempts, household), attempts, household) > 0
  }

  if attempts.first_where(attempt => attempt.reaction() == :startled) is some(let_in) {
    prove any quality in Trait.all { was_missed(quality, let_in, household) }
    prove every quality in Trait.all {
      if was_missed(quality, let_in, household) { times_missed(quality, attempts, household) > 0 }
    }
  }
}

fn was_missed(quality: Trait, attempt: Attempt, household: Household) -> Bool {
  (:stranger(gait), :name(named)) = (attempt.visit.walker, attempt.answer) else return false
  (gait.get(quality) - household.gait_of(named).get(quality)).abs() >= quality.notch
}

// The minimum amounts are written out here, apart from the code that counts by them.
spec fn differ_by_minimum(quality: Trait, a: Gait, b: Gait) -> Bool {
  match quality {
    :pace => (a.pace - b.pace).abs() >= 110
    :unevenness => (a.unevenness - b.unevenness).abs() >= 40
    :roll => (a.roll - b.roll).abs() >= 40
    :scuff => (a.scuff - b.scuff).abs() >= 65
  }
}
