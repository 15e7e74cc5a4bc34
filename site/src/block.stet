// A test block: one evening's visits, and the answers that the dog has given so far.
import json { Json }
import random { Rng }
import ./evening { Evening, is_fair }
import ./household { Household, Member }
import ./visit { Answer, Visit }

pub type Block {
  pub readonly household: Household,
  pub readonly evening: Evening,
  pub readonly visits: List<Visit>,
  pub readonly answers: List<Answer>,
}
  claim @visits.size == 12 and @visits.count(visit => visit.is_stranger()) == 4
  claim every visit in @visits { is_fair(visit, @household) }
  claim @answers.size <= @visits.size

pub Block is Json

pub fn Block.new(household: Household, evening: Evening, edit rng: Rng) -> Block {
  claim result.household == household and result.evening == evening and result.answers.is_empty()
  claim any Evening.draw_visits(drawn_for, _, _) returned drawn {
    drawn_for == evening and drawn == result.visits
  }

  Block { household, evening, visits: evening.draw_visits(household, edit rng), answers: [] }
}

pub fn Block.is_finished(self) -> Bool { @answers.size == @visits.size }

// The caller says which visit it's answering, so a second press can't answer one that nobody has
// heard yet. Returns false if that visit isn't the one that's waiting.
pub fn Block.answer(edit self, position: Int, answer: Answer) -> Bool {
  claim result == (position == (old @answers).size and position < 12)
  claim @answers == if result { old @answers + [answer] } else { old @answers }
  claim @visits == old @visits and @household == old @household and @evening == old @evening

  if position != @answers.size or @is_finished() { return false }
  @answers.push(answer)
  true
}

pub data Attempt { visit: Visit, answer: Answer }

pub fn Attempt.is_right(self) -> Bool { @answer == @visit.right_answer() }

pub fn Block.attempts(self) -> List<Attempt> {
  claim result.size == @answers.size
  claim every i, attempt in result {
    attempt.visit == @visits[i] and attempt.answer == @answers[i]
  }

  List.filled_by(@answers.size, i => Attempt { visit: @visits[i], answer: @answers[i] })
}

// How the dog takes it when the light comes on.
pub type Reaction = thump | puzzled | proud | sheepish | startled

pub fn Attempt.reaction(self) -> Reaction {
  // The tail thumps only for family, and only for someone that the dog knew.
  claim (result == :thump) == any member: Member {
    @visit.walker == :member(member) and @answer == :name(member)
  }

  // What the dog shows is what's scored.
  claim (result is :thump | :proud) == @is_right()

  match (@visit.walker, @answer) {
    (:member(member), :name(named)) => if member == named { :thump } else { :puzzled }
    (:member(_), :bark) => :sheepish
    (:stranger(_), :bark) => :proud
    (:stranger(_), :name(_)) => :startled
  }
}
