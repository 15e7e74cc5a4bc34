// All that's saved: the household, who has been met, and the latest block of each evening.
import json { Json }
import random
import ./block { Attempt, Block }
import ./evening { Evening }
import ./household { Family, Household, Member }
import ./visit { Answer }

pub type Game {
  pub readonly household: Household,
  pub readonly met: Set<Member>,
  blocks: Map<Evening, Block>,
}
  // A block's strangers are strangers to the family that the dog lives with now.
  claim every evening, block in @blocks {
    block.household == @household and block.evening == evening
  }
  // Nothing that happens in a game changes how the family walks.
  claim every method { @household == old @household }

pub Game is Json

pub fn Game.new(family: Family, seed: u64) -> Game {
  var rng = random.new(seed)
  Game { household: Household(family, edit rng), met: Set(), blocks: Map() }
}

pub fn Game.meet(edit self, member: Member) {
  claim every other: Member {
    @met.has(other) == (other == member or (old @met).has(other))
  }

  claim identical(@blocks, old @blocks)

  @met.add(member)
}

pub fn Game.has_met_everyone(self) -> Bool { Member.all.all(member => @met.has(member)) }

pub fn Game.block(self, evening: Evening) -> read Block? { @blocks.get(evening) }

pub fn Game.finished_block(self, evening: Evening) -> read Block? {
  block = try @block(evening)
  if block.is_finished() { block } else { none }
}

// Draws new visits for the evening, in place of any that it had. It does nothing until the whole
// family has been met.
pub fn Game.begin(edit self, evening: Evening, seed: u64) {
  claim every other: Evening {
    other == evening or @blocks.get(other) == (old @blocks).get(other)
  }

  claim if any member: Member { not @met.has(member) } { identical(self, old self) }
  claim before Block.new(_, _, rng) { rng == random.new(seed) }
  claim if every member: Member { @met.has(member) } {
    any Block.new returned drawn { @blocks.get(evening) == drawn }
  }

  if not @has_met_everyone() { return }
  var rng = random.new(seed)
  @blocks[evening] = Block(@household, evening, edit rng)
}

// Returns false if that visit isn't the one that's waiting.
pub fn Game.answer(edit self, evening: Evening, position: Int, answer: Answer) -> Bool {
  claim every other: Evening {
    other == evening or @blocks.get(other) == (old @blocks).get(other)
  }

  claim if (old @blocks).get(evening) is some(was) {
    @blocks.get(evening) is some(now)
      and now.visits == was.visits
      and now.answers == (if result { was.answers + [answer] } else { was.answers })
      and result == (position == was.answers.size and position < 12)
  }

  if edit @blocks.get(evening) is some(block) { block.answer(position, answer) } else { false }
}

pub fn Game.finished_attempts(self) -> List<Attempt> {
  Evening.all.flat_map(evening => @finished_block(evening)?.attempts() else [])
}

pub fn Game.first_unfinished(self) -> Evening? {
  Evening.all.first_where(evening => @finished_block(evening) is none)
}
