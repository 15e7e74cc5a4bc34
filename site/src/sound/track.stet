// A stretch of sound, and the few kinds of noise that everything on the page is built from. Times
// are in milliseconds and pitches are in hertz.
import math { pi, tau }
import random { Rng }

pub const samples_per_ms = 32
pub const sample_rate = 1000 * samples_per_ms

pub type Track { pub readonly samples: List<F32>, noise: Rng }

// Every track has the same noise, or two walks in one setting would differ in grain and loudness.
const noise_seed = 2000

pub fn Track.new(length: Int) -> Track {
  Track { samples: List.filled(length * samples_per_ms, F32(0)), noise: random.new(noise_seed) }
}

pub fn Track.length(self) -> Int { @samples.size / samples_per_ms }

// Adds a sound whose wave is given by the time since it began. It's cut off where the track ends.
pub fn Track.add(edit self, at: Int, length: Int, wave: fn(F64) -> F64) {
  // No sample outside that stretch of time is touched.
  claim @samples.size == (old @samples).size
  claim every i in 0..@samples.size {
    at * sample_rate <= 1000 * i < (at + length) * sample_rate
      or identical(@samples[i], (old @samples)[i])
  }

  start = at * samples_per_ms
  for i in start..min(start + length * samples_per_ms, @samples.size) {
    @samples[i] += F32(wave(F64(i - start) / F64(samples_per_ms)))
  }
}

// A struck thing, which starts at once and dies away. With a `bend`, its pitch slides by that share
// of itself in each `decay`.
pub fn Track.ring(edit self, at: Int, pitch: F64, decay: F64, level: F64, bend: F64 = 0.0) {
  @add(at, fade_time(decay), time => {
    cycles = pitch * time / 1000.0 * (1.0 + bend * time / decay / 2.0)
    level * (-time / decay).exp() * (tau * cycles).sin()
  })
}

// A burst of noise around one pitch, which starts at once and dies away.
pub fn Track.burst(edit self, at: Int, pitch: F64, decay: F64, level: F64) {
  var band = Band(pitch, @noise.next())
  @add(at, fade_time(decay), time => level * (-time / decay).exp() * band.next())
}

// A rough, steady noise around one pitch, which lasts exactly `length`.
pub fn Track.rub(edit self, at: Int, length: Int, pitch: F64, level: F64) {
  claim Track.add(at: at, length: length) called

  var band = Band(pitch, @noise.next())
  @add(at, length, time => {
    edges = min(1.0, min(time, F64(length) - time) / 6.0)
    grain = 0.85 + 0.15 * (time * 0.7).sin()
    level * edges * grain * band.next()
  })
}

// After this long, a sound that dies away is too quiet to hear.
fn fade_time(decay: F64) -> Int { (7.0 * decay).to_int_clamped(1, 2000) }

// Adds a room's echo, which takes about `decay` to fall by two thirds. The delays are short and
// share no factors, so the echoes blur together and can't pass for a toe.
pub fn Track.echo(edit self, decay: F64, level: F64) {
  dry = copy @samples
  for delay in [241, 367, 499, 641, 773, 919] {
    feedback = (-F64(delay) / F64(samples_per_ms) / decay).exp()
    var line = List.filled(delay, 0.0), dulled = 0.0
    for i, sample in dry {
      heard = line[i % delay]
      dulled += 0.6 * (heard - dulled)
      line[i % delay] = F64(sample) - feedback * dulled
      @samples[i] += F32(level * heard)
    }
  }
}

// Scales the track so that its loudest moment is at `level`, where 1 is as loud as sound can be.
pub fn Track.set_peak(edit self, level: F64) {
  peak = loudest(@samples)
  if peak == 0.0 { return }
  for edit sample in @samples { sample = F32(F64(sample) * level / peak) }
}

// The loudest moment in each `span` of the track, for drawing it.
pub fn Track.outline(self, span: Int) -> List<F64> {
  size = span * samples_per_ms
  List.filled_by(@samples.size / size, i => loudest(@samples[i * size..(i + 1) * size]))
}

fn loudest(samples: [F32]) -> F64 {
  var peak = 0.0
  for sample in samples { peak = max(peak, F64(sample).abs()) }
  peak
}

// White noise through a band-pass filter.
type Band { noise: Rng, tuning: F64, low: F64 = 0.0, middle: F64 = 0.0 }

// The filter runs away if it's tuned much above this.
const highest_band = 5500.0

fn Band.new(pitch: F64, seed: u64) -> Band {
  tuning = 2.0 * (pi * min(pitch, highest_band) / F64(sample_rate)).sin()
  Band { noise: random.new(seed), tuning }
}

fn Band.next(edit self) -> F64 {
  @low += @tuning * @middle
  @middle += @tuning * (2.0 * @noise.float() - 1.0 - @low - 0.8 * @middle)

  // A lower band lets less of the noise through, and this makes up for it.
  @middle / @tuning.sqrt()
}
