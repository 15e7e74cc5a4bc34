import random
import ./helpers { known_game }

const okafors = "okafor-830080165195-610040085065-720000125130-500120045000"

test "the Okafors' link is the one that has been sent out" {
  expect write(known_game().household) == okafors and parse(okafors) == known_game().household
}

test "a link gives back its family, and no beginning of it gives any" (family: Family, seed: u32) {
  var rng = random.new(seed)
  household = Household(family, edit rng)
  text = write(household)
  expect parse(text) == household and text.size < 100
  for size in 0..text.size { expect parse(text.first_bytes(size)) is none }
}

test "a link with any one character changed, dropped or added can't be read" {
  for at in 0..okafors.size {
    (head, own, tail) = (okafors[..at], okafors[at..at + 1], okafors[at + 1..])
    expect parse("{head}{tail}") is none
    for other in "0123456789-+ aoé".chars {
      expect "{other}" == own or parse("{head}{other}{tail}") is none
      expect parse("{head}{own}{other}{tail}") is none
    }
  }
}

expect parse(okafors.replace("okafor", "smith")) is none
expect parse("{okafors}-") is none
expect parse("{okafors}-500120045000") is none

// Two members can't share a pace, though each of these is in its range.
expect parse(okafors.replace("-610", "-720")) is none
