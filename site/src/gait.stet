// A walker's timing signature. It's four lengths of time, in milliseconds, and nothing about sound.

// Each trait runs from `least` to three notches above that. A notch is the smallest difference that
// the game ever asks anyone to hear.
pub table Trait | label: Str    | least: Int | notch: Int {
  pace          | "Pace"        | 500        | 110
  unevenness    | "Unevenness"  | 0          | 40
  roll          | "Heel to toe" | 45         | 40
  scuff         | "Scuff"       | 0          | 65
}

pub fn Trait.most(self) -> Int { @least + 3 * @notch }

fn Trait.allows(self, time: Int) -> Bool { @least <= time <= @most() }

pub data Gait {
  // The average time from one heel to the next.
  pace: Int where 500 <= it <= 830,
  // How late the right foot is. The gaps are longer and shorter than the pace by this much in turn.
  unevenness: Int where 0 <= it <= 120,
  // The time from a heel to its toe.
  roll: Int where 45 <= it <= 165,
  // How long the sole drags before the heel lands.
  scuff: Int where 0 <= it <= 195,
}

// This is none if any of the times is outside its trait's range.
pub fn Gait.of_times(pace: Int, unevenness: Int, roll: Int, scuff: Int) -> Gait? {
  if Trait.pace.allows(pace)
      and Trait.unevenness.allows(unevenness)
      and Trait.roll.allows(roll)
      and Trait.scuff.allows(scuff) {
    Gait { pace, unevenness, roll, scuff }
  } else {
    none
  }
}

pub fn Gait.get(self, quality: Trait) -> Int {
  claim quality.least <= result <= quality.most()

  match quality {
    :pace => @pace
    :unevenness => @unevenness
    :roll => @roll
    :scuff => @scuff
  }
}

pub fn Gait.changed(self, quality: Trait, value: Int) -> Gait {
  require quality.least <= value <= quality.most()

  match quality {
    :pace => Gait { ..self, pace: value }
    :unevenness => Gait { ..self, unevenness: value }
    :roll => Gait { ..self, roll: value }
    :scuff => Gait { ..self, scuff: value }
  }
}

pub const step_count = 10

// When one foot starts to drag, lands on its heel and comes down on its toe.
pub data Footfall { scuff_at: Int, heel_at: Int, toe_at: Int }

// The first heel lands at the same time for everyone, so the wait for it gives nobody away.
pub const first_heel_at = 500

pub fn Gait.footfall(self, step: Int) -> Footfall {
  require 0 <= step < step_count

  lateness = if step % 2 == 1 { @unevenness } else { 0 }
  heel_at = first_heel_at + step * @pace + lateness
  Footfall { scuff_at: heel_at - @scuff, heel_at, toe_at: heel_at + @roll }
}

// What a listener would measure in any three steps in a row is exactly the walker's signature.
pub proof fn any_three_steps_carry_the_signature(gait: Gait, step: Int) {
  require 0 <= step < step_count - 2

  spec first = gait.footfall(step)
  spec second = gait.footfall(step + 1)
  spec third = gait.footfall(step + 2)
  claim third.heel_at - first.heel_at == 2 * gait.pace
  claim (second.heel_at - first.heel_at - gait.pace).abs() == gait.unevenness
  claim every foot in [first, second, third] {
    foot.toe_at - foot.heel_at == gait.roll and foot.heel_at - foot.scuff_at == gait.scuff
  }
}

// One foot is down before the next starts to drag, so no trait hides another.
pub proof fn steps_never_overlap(gait: Gait, step: Int) {
  require 0 <= step < step_count - 1
  claim 0 < gait.footfall(step).scuff_at
  claim gait.footfall(step).toe_at < gait.footfall(step + 1).scuff_at
}
