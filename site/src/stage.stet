// What's happening on the stairs right now, in sound and in the picture.
import storage
import ./block { Reaction }
import ./household { Household }
import ./picture/trace
import ./scroll
import ./sound/dog_sounds
import ./sound/footsteps { walk_length }
import ./sound/speaker { Speaker }
import ./sound/track { Track }
import ./visit { Visit }

pub data Show { visit: Visit, household: Household, is_lit: Bool = true }

pub var show: Show? = none

// How many milliseconds of the show have been played.
pub var time = 0.0

// The show's sound, as a path to draw.
pub var wave = ""

pub var reaction: Reaction? = none
pub var has_no_sound = false

pub live is_walking = walk.running

live sound_switch = storage.slot("shows-sound", false)

// With this on, the game can be played by eye.
pub live shows_sound = @sound_switch.value

// On a phone, this moves the strip from one side of the question to the other.
pub fn show_sound(is_shown: Bool) {
  @sound_switch.set(is_shown)
  if is_shown { scroll.to_drawing() } else { scroll.to_question() }
}

pub fn play(take next: Show) {
  // The speaker is given this walker's own walk, whatever they wear and whether or not it's dark.
  claim before footsteps.render(gait, setting) {
    gait == next.visit.walker.gait(next.household) and setting == next.visit.setting
  }

  claim before Speaker.play(samples) {
    last footsteps.render returned track and identical(samples, track.samples)
  }

  claim Speaker.play.calls.size == 1

  gait = next.visit.walker.gait(next.household)
  track = footsteps.render(gait, next.visit.setting)
  @show = next
  @time = 0.0
  @reaction = none
  @wave = trace.wave_path(track)
  was_warned = @has_no_sound
  sound(track)
  walk(F64(walk_length(gait)))
  if @shows_sound and not next.is_lit { scroll.to_drawing() }
  if next.is_lit and @has_no_sound and not was_warned { scroll.to_warning() }
}

// Long enough that the second walk isn't taken for more of the first.
const pause_between_walks = 500ms

// Plays one walk and then the other. Stop this before playing anything in their place.
pub action play_pair(first: Show, second: Show) {
  restart if running

  play(first)
  length = walk_length(first.visit.walker.gait(first.household))
  await sleep(Duration.from_ms(length) + pause_between_walks)
  play(second)
}

// Plays a visit with the light on.
pub fn watch(visit: Visit, household: Household) { play(Show { visit, household }) }

// Turns the light on, with the walker already at the door.
pub fn light_up(felt: Reaction) {
  shown = @show else return
  walk.stop()
  @time = F64(walk_length(shown.visit.walker.gait(shown.household)))
  @show = Show { ..shown, is_lit: true }
  @reaction = felt
  sound(dog_sounds.render(felt))
}

pub fn clear() {
  play_pair.stop()
  walk.stop()
  Speaker.hush()
  @show = none
  @reaction = none
}

fn sound(track: Track) { @has_no_sound = not Speaker.play(track.samples) }

// The sound goes on in a hidden tab, which gets no frames, so the picture catches up with it.
action walk(length: F64) {
  restart if running

  start = await Window.next_frame()
  while @time < length { @time = min(await Window.next_frame() - start, length) }
}
