// One climb of the stairs, and what the dog can say about it.
import ./gait { Gait }
import ./household { Household, Member, owner_of }
import ./setting { Setting }

// A member's walk is looked up in the household, so a visit has no copy of it that could drift.
pub type Walker = member(Member) | stranger(Gait)

pub data Visit { walker: Walker, setting: Setting }

pub type Answer = name(Member) | bark

pub fn Walker.gait(self, household: Household) -> Gait {
  match self {
    :member(member) => household.gait_of(member)
    :stranger(gait) => gait
  }
}

pub fn Visit.is_stranger(self) -> Bool { @walker is :stranger(_) }

pub fn Visit.right_answer(self) -> Answer {
  match @walker {
    :member(member) => :name(member)
    :stranger(_) => :bark
  }
}

// What a dog who had learned nothing but the shoes would say.
pub fn Visit.answer_by_shoes(self) -> Answer {
  if owner_of(@setting.shoes) is some(owner) { :name(owner) } else { :bark }
}
