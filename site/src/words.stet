// Walks, put into words.
import ./gait { Gait, Trait }

table words_for(quality: Trait) -> [Str; 4] {
  :pace       => ["quick", "brisk", "unhurried", "slow"]
  :unevenness => ["even", "slight hitch", "lopsided", "real limp"]
  :roll       => ["flat-footed", "short roll", "clear roll", "long roll"]
  :scuff      => ["no scuff", "light scuff", "clear scuff", "long drag"]
}

// Gives each trait the word for its nearest notch, as in "slow, even, flat-footed, long drag".
pub fn describe(gait: Gait) -> Text {
  Trait.all
    .map(quality => {
      notches = (gait.get(quality) - quality.least + quality.notch / 2) / quality.notch
      Text(words_for(quality)[notches])
    })
    .join(", ")
}

expect describe(Gait { pace: 830, unevenness: 0, roll: 85, scuff: 130 })
  == "slow, even, short roll, clear scuff"

expect describe(Gait { pace: 554, unevenness: 101, roll: 165, scuff: 33 })
  == "quick, real limp, long roll, light scuff"
