// The four people that the dog lives with, and how each of them walks.
import json { Json }
import random { Rng }
import ./gait { Gait, Trait }
import ./setting { Shoes }

pub table Member | usual_shoes: Shoes {
  gran           | :slippers
  mother         | :heels
  father         | :boots
  child          | :sneakers
}

pub table Family | title: Str       | gran: Str  | mother: Str | father: Str | child: Str {
  okafor         | "the Okafors"    | "Nana Bea" | "Ada"       | "Otis"      | "Pip"
  lindqvist      | "the Lindqvists" | "Mormor"   | "Freja"     | "Nils"      | "Bo"
  moreno         | "the Morenos"    | "Abuela"   | "Inés"      | "Teo"       | "Lulu"
  tanaka         | "the Tanakas"    | "Obaachan" | "Emi"       | "Ren"       | "Kiko"
}

pub fn Family.next(self) -> Family { Family.all[(Int(self) + 1) % Family.all.size] }

pub fn Family.name_of(self, member: Member) -> Str {
  match member {
    :gran => @gran
    :mother => @mother
    :father => @father
    :child => @child
  }
}

// Whose shoes these are, if they belong to the house at all.
pub fn owner_of(shoes: Shoes) -> Member? {
  claim every member: Member { (result == member) == (member.usual_shoes == shoes) }

  Member.all.first_where(member => member.usual_shoes == shoes)
}

pub type Household { pub readonly family: Family, gaits: List<Gait> where it.size == 4 }
  // Everyone has a pace, an unevenness, a heel-to-toe gap and a scuff of their own.
  claim every later in 0..4 {
    every earlier in 0..later { differ_throughout(@gaits[earlier], @gaits[later]) }
  }

pub Household is Json

fn differ_throughout(a: Gait, b: Gait) -> Bool {
  Trait.all.all(quality => (a.get(quality) - b.get(quality)).abs() >= quality.notch)
}

// This is none if any two of them walk too much alike.
pub fn Household.of_gaits(family: Family, gaits: [Gait; 4]) -> Household? {
  claim (result is not none) == every later in 0..4 {
    every earlier in 0..later { differ_throughout(gaits[earlier], gaits[later]) }
  }

  claim if result is some(found) {
    found.family == family and every member: Member { found.gait_of(member) == gaits[Int(member)] }
  }

  for later in 0..4 {
    for earlier in 0..later {
      if not differ_throughout(gaits[earlier], gaits[later]) { return none }
    }
  }

  Household { family, gaits }
}

// Deals out the four notches of each trait, one to each member.
pub fn Household.new(family: Family, edit rng: Rng) -> Household {
  claim result.family == family

  pace = deal(:pace, edit rng)
  unevenness = deal(:unevenness, edit rng)
  roll = deal(:roll, edit rng)
  scuff = deal(:scuff, edit rng)
  gaits = List.filled_by(4, i => Gait {
    pace: pace[i],
    unevenness: unevenness[i],
    roll: roll[i],
    scuff: scuff[i],
  })

  Household { family, gaits }
}

fn deal(quality: Trait, edit rng: Rng) -> List<Int> {
  claim result.size == 4
  claim every value in result { quality.least <= value <= quality.most() }
  claim every later in 0..4 {
    every earlier in 0..later { (result[earlier] - result[later]).abs() >= quality.notch }
  }

  var notches: List<Int> = [0, 1, 2, 3]
  rng.shuffle(edit notches)
  notches.map(notch => quality.least + notch * quality.notch)
}

pub fn Household.gait_of(self, member: Member) -> Gait { @gaits[Int(member)] }

// The minimum amounts are written out here, so that a change to a notch can't shrink them.
pub proof fn members_differ_in_every_trait(household: Household, one: Member, other: Member) {
  require one != other

  spec a = household.gait_of(one)
  spec b = household.gait_of(other)
  claim (a.pace - b.pace).abs() >= 110 and (a.unevenness - b.unevenness).abs() >= 40
  claim (a.roll - b.roll).abs() >= 40 and (a.scuff - b.scuff).abs() >= 65
}

pub fn Household.name_of(self, member: Member) -> Str { @family.name_of(member) }
