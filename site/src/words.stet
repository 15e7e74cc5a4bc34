// Walks and visits, put into words.
import ./block { Attempt }
import ./evening { Evening }
import ./gait { Gait, Trait }
import ./household { Household, owner_of }
import ./lookalike
import ./round { Round }
import ./visit { Answer, Visit }

table words_for(quality: Trait) -> [Str; 4] {
  :pace       => ["quick", "brisk", "unhurried", "slow"]
  :unevenness => ["even", "slight hitch", "lopsided", "real limp"]
  :roll       => ["flat-footed", "short roll", "clear roll", "long roll"]
  :scuff      => ["no scuff", "light scuff", "clear scuff", "long drag"]
}

// Gives each trait the word for its nearest notch, as in "slow, even, flat-footed, long drag".
pub fn describe(gait: Gait) -> Text {
  Trait.all
    .map(quality => {
      notches = (gait.get(quality) - quality.least + quality.notch / 2) / quality.notch
      Text(words_for(quality)[notches])
    })
    .join(", ")
}

// A saved evening may have an earlier version's mix of shoes, so these are true of that too.
pub table introduce(evening: Evening) -> Str {
  :monday    => "The landing light is off. The family wear their own shoes at least half the time, but not always, and the strangers walk quite differently."
  :tuesday   => "The shoe rack has fallen over, and everyone has put on the first pair they found. Trust the rhythm."
  :wednesday => "The stairs are wood one minute, and carpet or stone the next. The strangers walk a little more like family."
  :thursday  => "Paper rustles and bottles clink. Each stranger walks just like one of the family, except for one thing."
  :friday    => "None of the family are in their own shoes, and each stranger is wrong in only one way, which may be slight."
}

pub table listen_for(quality: Trait) -> Str {
  :pace       => "Listen for how quickly one heel follows another. It helps to tap along."
  :unevenness => "Listen for a late right foot, which makes the gaps go long, short, long, short."
  :roll       => "Listen for how long the toe takes to come down after its heel."
  :scuff      => "Listen for how long the sole drags before each heel lands."
}

pub fn lesson_button(quality: Trait) -> Text { "Practice {quality.label.lower_ascii()}" }

pub fn name_in(answer: Answer, household: Household) -> Str {
  if answer is :name(member) { household.name_of(member) } else { "A stranger" }
}

pub fn outcome(attempt: Attempt, household: Household) -> Text {
  walker = name_in(attempt.visit.right_answer(), household)
  named = name_in(attempt.answer, household)
  match attempt.reaction() {
    :thump => "Thump, thump! It's {walker}."
    :puzzled => "That was {walker}, not {named}."
    :sheepish => "Oh dear. You barked at {walker}."
    :proud => "Good dog! That was a stranger."
    :startled => "That was a stranger, not {named}!"
  }
}

// Says whose shoes they were, as in "Otis's boots" or "boots like Otis's".
pub fn footwear(visit: Visit, household: Household) -> Text {
  shoes = visit.setting.shoes.name
  owner = owner_of(visit.setting.shoes) else return "unfamiliar {shoes}"
  if visit.walker == :member(owner) { return "the usual {shoes}" }
  whose = "{household.name_of(owner)}'s"
  if visit.is_stranger() { "{shoes} like {whose}" } else { "{whose} {shoes}" }
}

pub fn giveaway(gait: Gait, household: Household) -> Text {
  like = lookalike.resemblance(gait, household)
  "They walk most like {household.name_of(like.member)}, but {contrast(like.tell, like.is_more)}."
}

pub fn which_was_which(round: Round, household: Household) -> Text {
  name = household.name_of(round.member)
  "{name} was {round.answer.name}, and the stranger was {round.answer.other().name}."
}

pub fn difference(round: Round, quality: Trait, household: Household) -> Text {
  (theirs, own) = (round.stranger.get(quality), household.gait_of(round.member).get(quality))
  name = household.name_of(round.member)
  "The stranger walks like {name}, but {contrast(quality, theirs > own)}: {theirs} ms to {name}'s {own}."
}

table contrast(quality: Trait, is_more: Bool) -> Str {
  :pace       | true  => "slower"
  :pace       | false => "quicker"
  :unevenness | true  => "more unevenly"
  :unevenness | false => "more evenly"
  :roll       | true  => "with a longer gap from heel to toe"
  :roll       | false => "with a shorter gap from heel to toe"
  :scuff      | true  => "with more of a scuff"
  :scuff      | false => "with less of a scuff"
}
