// The part of a link that follows its `#`. That's the family's name, and then each member's pace,
// unevenness, heel to toe and scuff in three digits apiece:
//
//     okafor-830080165195-610040085065-720000125130-500120045000
//
// People keep links, so a later version has to go on reading these.
import ./gait { Gait }
import ./household { Family, Household, Member }

pub fn write(household: Household) -> Text {
  claim result.size < 100
  claim result.size == household.family.name.size + 52 and result.starts_with(household.family.name)

  walks = Member.all.map(member => write_gait(household.gait_of(member)))
  "{household.family.name}-{walks[0]}-{walks[1]}-{walks[2]}-{walks[3]}"
}

fn write_gait(gait: Gait) -> Text {
  claim result.size == 12 and not result.has('-') and parse_gait(result) == gait

  (pace, unevenness) = (write_time(gait.pace), write_time(gait.unevenness))
  (roll, scuff) = (write_time(gait.roll), write_time(gait.scuff))
  digits = "{pace}{unevenness}{roll}{scuff}"

  // Each time is just where parse_gait looks for it.
  prove digits.bytes[..3] == pace.bytes and digits.bytes[3..6] == unevenness.bytes
  prove digits.bytes[6..9] == roll.bytes and digits.bytes[9..] == scuff.bytes
  digits
}

fn write_time(time: Int) -> Text {
  require 0 <= time <= 999
  claim result.size == 3 and not result.has('-') and result.parse_digits(10) == time

  time.zero_pad(3)
}

pub fn parse(text: Str) -> Household? {
  claim if result is some(household) {
    text.size == household.family.name.size + 52 and text.starts_with(household.family.name)
  }

  [name, gran, mother, father, child] = text.split('-').list() else return none
  Household.of_gaits(try Family.from_name(name), [
    try parse_gait(gran),
    try parse_gait(mother),
    try parse_gait(father),
    try parse_gait(child),
  ])
}

fn parse_gait(digits: [u8]) -> Gait? {
  claim (result is none) or digits.size == 12

  if digits.size != 12 { return none }
  Gait.of_times(
    try digits[..3].parse_digits(10),
    try digits[3..6].parse_digits(10),
    try digits[6..9].parse_digits(10),
    try digits[9..].parse_digits(10),
  )
}

pub proof fn gives_the_same_family(household: Household) {
  claim parse(write(household)) is some(found)
    and found.family == household.family
    and every member: Member { found.gait_of(member) == household.gait_of(member) }

  spec walks = Member.all.map(member => write_gait(household.gait_of(member)).bytes)
  prove write(household).parts('-')
    == [household.family.name.bytes, walks[0], walks[1], walks[2], walks[3]]
}

pub proof fn cut_short_gives_nobody(household: Household, size: Int) {
  require 0 <= size < write(household).size
  claim parse(write(household).first_bytes(size)) is none
}
