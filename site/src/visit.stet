// One climb of the stairs, and what the dog can say about it.
import ./gait { Gait }
import ./household { Household, Member, owner_of }
import ./setting { Setting }

// A member's walk is looked up in the household, so a visit has no copy of it that could drift.
pub type Walker = member(Member) | stranger(Gait)

pub data Visit { walker: Walker, setting: Setting }

pub type Answer = name(Member) | bark

pub fn Walker.gait(self, household: Household) -> Gait {
  claim every member: Member {
    if self == :member(member) { result == household.gait_of(member) }
  }

  claim if self is :stranger(gait) { result == gait }

  match self {
    :member(member) => household.gait_of(member)
    :stranger(gait) => gait
  }
}

pub fn Visit.is_stranger(self) -> Bool {
  claim result == every member in Member.all { @walker != :member(member) }

  @walker is :stranger(_)
}

pub fn Visit.right_answer(self) -> Answer {
  claim (result == :bark) == @is_stranger()
  claim if result is :name(member) { @walker == :member(member) }

  match @walker {
    :member(member) => :name(member)
    :stranger(_) => :bark
  }
}

// What a dog who had learned nothing but the shoes would say.
pub fn Visit.answer_by_shoes(self) -> Answer {
  claim every member: Member {
    (result == :name(member)) == (member.usual_shoes == @setting.shoes)
  }

  if owner_of(@setting.shoes) is some(owner) { :name(owner) } else { :bark }
}
