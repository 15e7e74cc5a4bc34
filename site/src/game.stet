// All that's saved: the household, who has been met, each evening's result and latest try, and each
// lesson's scores.
import json { Json }
import random
import ./block { Attempt, Block }
import ./evening { Evening }
import ./gait { Trait }
import ./household { Family, Household, Member }
import ./lesson { Lesson, Mark }
import ./visit { Answer }

pub data Marks { latest: Mark, best: Mark } where latest <= best

pub type Game {
  pub readonly household: Household,
  pub readonly met: Set<Member>,
  blocks: Map<Evening, Block>,

  // A new try at a finished evening waits here until it's finished too.
  retries: Map<Evening, Block> = Map(),
  pub readonly marks: Map<Trait, Marks> = Map(),
}
  // A block's strangers are strangers to the family that the dog lives with now.
  claim every evening, block in @blocks {
    block.household == @household and block.evening == evening
  }
  claim every evening, retry in @retries {
    retry.household == @household and retry.evening == evening
  }
  // A retry is unfinished, and has a result behind it.
  claim every evening, retry in @retries {
    not retry.is_finished() and @blocks.get(evening) is some(block) and block.is_finished()
  }
  // Nothing that happens in a game changes how the family walks.
  claim every method { @household == old @household }
  claim every method { keeps_results(old self, self) }
  // Only a lesson changes a lesson's scores.
  claim every method except [record] { identical(@marks, old @marks) }

pub Game is Json

// Every result is still there, unless a new try at that evening has just had its twelfth answer.
pub spec fn keeps_results(was: Game, now: Game) -> Bool {
  every evening: Evening {
    if was.finished_block(evening) is some(earned) {
      now.finished_block(evening) is some(kept)
        and (kept == earned or was.block(evening) is some(retry) and finishes(retry, kept))
    } else {
      true
    }
  }
}

spec fn finishes(was: Block, now: Block) -> Bool {
  was.answers.size == 11
    and now.answers.size == 12
    and now.visits == was.visits
    and now.answers[..11] == was.answers
}

// No trait's best score has gone, or gone down.
pub spec fn keeps_bests(was: Game, now: Game) -> Bool {
  every quality: Trait {
    if was.marks.get(quality) is some(earned) {
      now.marks.get(quality) is some(kept) and kept.best >= earned.best
    } else {
      true
    }
  }
}

// Every evening has the same result, and the same walks and answers in its latest try.
pub spec fn has_same_evenings(was: Game, now: Game) -> Bool {
  every evening: Evening {
    now.block(evening) == was.block(evening)
      and now.finished_block(evening) == was.finished_block(evening)
  }
}

pub fn Game.new(family: Family, seed: u64) -> Game {
  var rng = random.new(seed)
  Game.living_with(Household(family, edit rng))
}

pub fn Game.living_with(household: Household) -> Game {
  claim result.household == household and result.is_untouched()

  Game { household, met: Set(), blocks: Map() }
}

pub fn Game.is_untouched(self) -> Bool {
  claim if result {
    every member: Member { not @met.has(member) }
  }

  claim if result {
    every evening: Evening { @block(evening) is none }
  }

  claim if result {
    every quality: Trait { @marks.get(quality) is none }
  }

  @met.is_empty() and @blocks.is_empty() and @marks.is_empty()
}

pub fn Game.meet(edit self, member: Member) {
  claim every other: Member {
    @met.has(other) == (other == member or (old @met).has(other))
  }

  claim identical(@blocks, old @blocks) and identical(@retries, old @retries)

  @met.add(member)
}

pub fn Game.has_met_everyone(self) -> Bool { Member.all.all(member => @met.has(member)) }

// The evening's latest try, finished or not.
pub fn Game.block(self, evening: Evening) -> read Block? {
  if @is_retrying(evening) { @retries.get(evening) } else { @blocks.get(evening) }
}

// The evening's result, which stands while it's being tried again.
pub fn Game.finished_block(self, evening: Evening) -> read Block? {
  claim if result is some(block) { block.answers.size == 12 }
  claim if @block(evening) is some(latest) and latest.answers.size == 12 { result == latest }

  block = try @blocks.get(evening)
  if block.is_finished() { block } else { none }
}

pub fn Game.is_retrying(self, evening: Evening) -> Bool {
  claim result
    == (@finished_block(evening) is not none and @block(evening) != @finished_block(evening))

  @retries.has(evening)
}

// Draws new visits for the evening, in place of any unfinished try. It does nothing until the whole
// family has been met.
pub fn Game.begin(edit self, evening: Evening, seed: u64) {
  claim every other: Evening { other == evening or @block(other) == (old self).block(other) }
  claim every any_evening: Evening {
    @finished_block(any_evening) == (old self).finished_block(any_evening)
  }

  claim if any member: Member { not @met.has(member) } { identical(self, old self) }
  claim before Block.new(_, _, rng) { rng == random.new(seed) }
  claim if every member: Member { @met.has(member) } {
    any Block.new returned drawn { @block(evening) == drawn }
  }

  if not @has_met_everyone() { return }
  var rng = random.new(seed)
  block = Block(@household, evening, edit rng)
  if @finished_block(evening) is none {
    @blocks[evening] = block
  } else {
    @retries[evening] = block
  }
}

// Returns false if that visit isn't the one that's waiting.
pub fn Game.answer(edit self, evening: Evening, position: Int, answer: Answer) -> Bool {
  claim every other: Evening { other == evening or @block(other) == (old self).block(other) }
  claim every other: Evening {
    other == evening or @finished_block(other) == (old self).finished_block(other)
  }

  claim if (old self).block(evening) is some(was) {
    @block(evening) is some(now)
      and now.visits == was.visits
      and now.answers == (if result { was.answers + [answer] } else { was.answers })
      and result == (position == was.answers.size and position < 12)
  }

  if @retries.swap_remove(evening) is some(waiting) {
    var retry = waiting
    is_taken = retry.answer(position, answer)
    if retry.is_finished() { @blocks[evening] = retry } else { @retries[evening] = retry }
    return is_taken
  }

  if edit @blocks.get(evening) is some(block) { block.answer(position, answer) } else { false }
}

// Drops a new try at a finished evening, if there is one.
pub fn Game.give_up(edit self, evening: Evening) {
  claim every other: Evening { other == evening or @block(other) == (old self).block(other) }
  claim identical(@blocks, old @blocks) and not @is_retrying(evening)

  _ = @retries.swap_remove(evening)
}

// Keeps a finished lesson's score. It does nothing with a lesson that's unfinished, or that was
// about another family.
pub fn Game.record(edit self, lesson: Lesson) {
  claim identical(self, Game { ..old self, marks: @marks })
  claim every other: Trait {
    other == lesson.quality or @marks.get(other) == (old @marks).get(other)
  }

  claim if lesson.turns.size == 10 and lesson.household == @household {
    @marks.get(lesson.quality) is some(now)
      and now.latest == lesson.score()
      and now.best == max(now.latest, (old @marks).get(lesson.quality)?.best else 0)
  } else {
    identical(self, old self)
  }

  if not lesson.is_finished() or lesson.household != @household { return }
  latest = lesson.score()
  best = max(latest, @marks.get(lesson.quality)?.best else 0)
  @marks[lesson.quality] = Marks { latest, best }
}

pub fn Game.finished_attempts(self) -> List<Attempt> {
  Evening.all.flat_map(evening => @finished_block(evening)?.attempts() else [])
}

pub fn Game.first_unfinished(self) -> Evening? {
  Evening.all.first_where(evening => @finished_block(evening) is none or @is_retrying(evening))
}
