// The part of a link that follows its `#`. That's the family's name, and then each member's pace,
// unevenness, heel to toe and scuff in three digits apiece:
//
//     okafor-830080165195-610040085065-720000125130-500120045000
//
// People keep links, so a later version has to go on reading these.
import ./gait { Gait }
import ./household { Family, Household, Member }

pub fn write(household: Household) -> Text {
  walks = Member.all.map(member => write_gait(household.gait_of(member)))
  "{household.family.name}-{walks[0]}-{walks[1]}-{walks[2]}-{walks[3]}"
}

fn write_gait(gait: Gait) -> Text {
  gait.pace.zero_pad(3)
    + gait.unevenness.zero_pad(3)
    + gait.roll.zero_pad(3)
    + gait.scuff.zero_pad(3)
}

pub fn parse(text: Str) -> Household? {
  [name, gran, mother, father, child] = text.split('-').list() else return none
  Household.of_gaits(try Family.from_name(name), [
    try parse_gait(gran),
    try parse_gait(mother),
    try parse_gait(father),
    try parse_gait(child),
  ])
}

fn parse_gait(digits: [u8]) -> Gait? {
  if digits.size != 12 { return none }
  Gait.of_times(
    try digits[..3].parse_digits(10),
    try digits[3..6].parse_digits(10),
    try digits[6..9].parse_digits(10),
    try digits[9..].parse_digits(10),
  )
}
