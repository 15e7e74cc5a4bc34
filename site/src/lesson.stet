// A lesson in one trait: ten rounds, which grow harder or easier with the answers.
import random { Rng }
import ./gait { Trait }
import ./household { Household }
import ./round { Level, Place, Round, is_fair_round }

pub const round_count = 10
pub const pass_mark = 3
pub const top_score = 6

pub type Mark = Int where 0 <= it <= top_score

pub fn is_pass(mark: Mark) -> Bool {
  claim result == (mark >= 3)

  mark >= pass_mark
}

// A round that has been answered.
pub data Turn { round: Round, chosen: Place }

pub fn Turn.is_right(self) -> Bool { @chosen == @round.answer }

pub type Lesson {
  pub readonly household: Household,
  pub readonly quality: Trait,
  pub readonly turns: List<Turn>,
  // The round that's to be answered next.
  pub readonly waiting: Round?,
  rng: Rng,
}
  claim @turns.size <= 10 and (@waiting is none) == (@turns.size == 10)
  claim every i, turn in @turns {
    is_fair_round(turn.round, @quality, @household) and turn.round.level == level_due(@turns, i)
  }
  claim if @waiting is some(round) {
    is_fair_round(round, @quality, @household) and round.level == level_due(@turns, @turns.size)
  }

// The level that a round has to have, written out apart from the code that moves it.
spec fn level_due(turns: [Turn], position: Int) -> Level {
  if position == 0 { return :easy }
  last = turns[position - 1]
  level = last.round.level
  if last.chosen != last.round.answer {
    return if level == :hard { :medium } else { :easy }
  }

  if position == 1 { return level }
  earlier = turns[position - 2]
  if earlier.chosen != earlier.round.answer or earlier.round.level != level { return level }
  if level == :easy { :medium } else { :hard }
}

pub fn Lesson.new(household: Household, quality: Trait, seed: u64) -> Lesson {
  claim result.household == household and result.quality == quality and result.turns.is_empty()

  var rng = random.new(seed)
  first = Round(household, quality, :easy, edit rng)
  Lesson { household, quality, turns: [], waiting: first, rng }
}

pub fn Lesson.is_finished(self) -> Bool { @waiting is none }

// Answers the round that's waiting, and draws the next.
pub fn Lesson.answer(edit self, chosen: Place) {
  require not @is_finished()
  claim (old @waiting) is some(asked) and @turns == old @turns + [Turn { round: asked, chosen }]
  claim @household == old @household and @quality == old @quality

  @turns.push(Turn { round: @waiting.take() else panic("a round is waiting"), chosen })
  if @turns.size < round_count {
    @waiting = Round(@household, @quality, level_after(@turns), edit @rng)
  }
}

fn level_after(turns: [Turn]) -> Level {
  claim result == level_due(turns, turns.size)

  last = turns.last() else return :easy
  level = last.round.level
  is_second_in_a_row = turns.get(turns.size - 2) is some(earlier)
    and earlier.is_right()
    and earlier.round.level == level
  step = if not last.is_right() { -1 } else if is_second_in_a_row { 1 } else { 0 }
  Level.all.get(Int(level) + step) else level
}

pub fn Lesson.score(self) -> Mark {
  claim result
    == @turns.count(turn => turn.round.level == :hard and turn.chosen == turn.round.answer)

  @turns.count(turn => turn.round.level == :hard and turn.is_right())
}

// It takes four rounds to reach Hard, so no lesson has a score that couldn't be saved.
pub proof fn six_at_most(lesson: Lesson) {
  claim lesson.turns.count(turn => turn.round.level == :hard) <= 6
}
