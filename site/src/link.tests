import random
import ./samples { known_household, known_link }

test "the known Okafors' link is the one that has been sent out" {
  expect write(known_household()) == known_link and parse(known_link) == known_household()
}

test "a link gives back its family, and no beginning of it gives any" (family: Family, seed: u32) {
  var rng = random.new(seed)
  household = Household(family, edit rng)
  text = write(household)
  expect parse(text) == household and text.size < 100
  for size in 0..text.size { expect parse(text.first_bytes(size)) is none }
}

test "a link with any one character changed, dropped or added can't be read" {
  for at in 0..known_link.size {
    (head, own, tail) = (known_link[..at], known_link[at..at + 1], known_link[at + 1..])
    expect parse("{head}{tail}") is none
    for other in "0123456789-+ aoé".chars {
      expect "{other}" == own or parse("{head}{other}{tail}") is none
      expect parse("{head}{own}{other}{tail}") is none
    }
  }
}

expect parse(known_link.replace("okafor", "smith")) is none
expect parse("{known_link}-") is none
expect parse("{known_link}-500120045000") is none

// Two members can't share a pace, though each of these is in its range.
expect parse(known_link.replace("-610", "-720")) is none
