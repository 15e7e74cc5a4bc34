// The noises that the dog makes. They keep time with the animations in picture/dog.css.
import math { pi, tau }
import ../block { Reaction }
import ./track { Track, sample_rate }

pub fn render(reaction: Reaction) -> Track {
  var track = Track(2000)
  match reaction {
    :thump => for beat in 1..=5 { thump(edit track, 320 * beat) }
    :proud | :sheepish => {
      woof(edit track, 20, 215.0)
      woof(edit track, 420, 195.0)
      if reaction == :sheepish { whine(edit track, 1000, 500, 780.0, 520.0) }
    }
    :puzzled => whine(edit track, 100, 380, 430.0, 700.0)
    :startled => whine(edit track, 20, 170, 1150.0, 700.0)
  }

  track.echo(40.0, 0.03)
  track.set_peak(if reaction is :puzzled | :startled { 0.2 } else { 0.6 })
  track
}

// A heavy tail on a rug. The burst is what a small speaker can play of it.
fn thump(edit track: Track, at: Int) {
  track.ring(at, 92.0, 34.0, 1.0, bend: -0.04)
  track.ring(at, 175.0, 20.0, 0.6)
  track.burst(at, 380.0, 16.0, 1.1)
}

// A gruff voice that falls in pitch while the mouth opens and shuts.
fn woof(edit track: Track, at: Int, pitch: F64) {
  length = 210
  var phase = 0.0
  track.add(at, length, time => {
    progress = time / F64(length)
    opening = (pi * progress.sqrt()).sin()
    now = pitch * (0.7 + 0.65 * opening)
    phase += tau * now / F64(sample_rate)
    growl = 1.0 + 0.45 * (phase / 2.0).sin() + 0.2 * (phase / 3.3).sin()
    opening * opening * growl * vowel(phase, now, 330.0 + 330.0 * opening)
  })

  track.burst(at + 15, 900.0, 45.0, 1.3)
}

// The harmonics of a voice, of which the mouth lets through those near two pitches.
fn vowel(phase: F64, pitch: F64, mouth: F64) -> F64 {
  var sum = 0.0
  for harmonic in 1..=12 {
    at = pitch * F64(harmonic)
    strength = nearness(at, mouth, 170.0) + 0.35 * nearness(at, 2.1 * mouth, 260.0)
    sum += strength * (phase * F64(harmonic)).sin()
  }

  sum
}

fn nearness(pitch: F64, center: F64, width: F64) -> F64 {
  distance = (pitch - center) / width
  1.0 / (1.0 + distance * distance)
}

fn whine(edit track: Track, at: Int, length: Int, from: F64, to: F64) {
  var phase = 0.0
  track.add(at, length, time => {
    progress = time / F64(length)
    waver = 1.0 + 0.015 * (time / 18.0).sin()
    phase += tau * waver * (from + (to - from) * progress * progress) / F64(sample_rate)
    0.5 * (pi * progress).sin() * (phase.sin() + 0.3 * (2.0 * phase).sin())
  })
}

test "the tail thumps five times, and a bark is two woofs" {
  (reaction, expected) = each((Reaction.thump, 5), (Reaction.proud, 2), (Reaction.puzzled, 1))
  levels = render(reaction).outline(40)
  var noises = 0, was_loud = false
  for level in levels {
    if level > 0.12 and not was_loud { noises += 1 }
    was_loud = level > 0.12
  }

  expect noises == expected
  expect levels[levels.size - 1] < 0.001
}
