// Turns a walk into sound. The gait alone decides when each stroke falls, and the setting alone
// decides what it sounds like.
import random { Rng }
import ../gait { Gait, first_heel_at, step_count }
import ../setting { Bag, Setting }
import ./timbre { sole, surface }
import ./track { Track }

pub type Stroke = drag(length: Int) | heel | toe

pub data Cue { at: Int, stroke: Stroke, step: Int }

// This is never told the shoes, the floor or the bag.
pub fn cues(gait: Gait) -> List<Cue> {
  claim result.size == 3 * step_count
  claim every step in 0..step_count {
    foot = gait.footfall(step)
    result[3 * step] == Cue { at: foot.scuff_at, stroke: :drag(gait.scuff), step }
      and result[3 * step + 1] == Cue { at: foot.heel_at, stroke: :heel, step }
      and result[3 * step + 2] == Cue { at: foot.toe_at, stroke: :toe, step }
  }

  var found = List<Cue>()
  for step in 0..step_count {
    foot = gait.footfall(step)
    found.push(Cue { at: foot.scuff_at, stroke: :drag(gait.scuff), step })
    found.push(Cue { at: foot.heel_at, stroke: :heel, step })
    found.push(Cue { at: foot.toe_at, stroke: :toe, step })
  }

  found
}

// A walk's sound goes on long enough for its last echo to die.
pub fn walk_length(gait: Gait) -> Int { gait.footfall(step_count - 1).toe_at + 600 }

pub fn render(gait: Gait, setting: Setting) -> Track {
  // Whatever the setting, the gait's cues are all played, once each and just as they are.
  claim before play_cue(_, cue, _, _) { cues(gait).get(play_cue.calls.size) == cue }
  claim play_cue.calls.size == 3 * step_count
  claim never uses strike except [play_cue]
  claim never uses Track.rub except [play_cue]
  claim never uses Track.add except [play_cue, add_bag]

  // The last toe isn't cut off.
  claim result.length() >= gait.footfall(step_count - 1).toe_at + 500

  // The seed is fixed, so that a walk sounds the same when it's heard again.
  var track = Track(walk_length(gait)), rng = random.new(1)
  for cue in cues(gait) { play_cue(edit track, cue, setting, edit rng) }
  add_bag(edit track, setting.bag, edit rng)

  room = surface(setting.floor)
  track.echo(room.echo_decay, room.echo_level)
  track.set_peak(0.85)
  track
}

fn play_cue(edit track: Track, cue: Cue, setting: Setting, edit rng: Rng) {
  // Whatever the setting, each of a cue's noises starts on the cue, and a scuff lasts its length.
  claim before Track.add(_, at, length, _) {
    at == cue.at and (cue.stroke is :heel | :toe or cue.stroke == :drag(length))
  }

  claim strike.calls.size == if cue.stroke is :drag(_) { 0 } else { 1 }
  claim Track.rub.calls.size == if cue.stroke is :drag(_) { 1 } else { 0 }

  // The steps grow louder as they come nearer, and no two are quite alike in force or pitch.
  nearness = 0.45 + 0.55 * F64(cue.step) / F64(step_count - 1)
  force = nearness * (0.92 + 0.16 * rng.float())
  tuning = 0.95 + 0.1 * rng.float()
  shoe = sole(setting.shoes)
  match cue.stroke {
    :drag(length) => {
      pitch = shoe.drag_pitch * surface(setting.floor).brightness * tuning
      track.rub(cue.at, length, pitch, 0.13 * force)
    }
    :heel => strike(edit track, cue.at, setting, force, tuning, weight: shoe.weight)
    :toe => {
      strike(edit track, cue.at, setting, 0.8 * force, 1.3 * tuning, weight: 0.4 * shoe.weight)
      track.ring(cue.at, 1700.0 * tuning, 16.0, shoe.squeak * force, bend: 0.12)
    }
  }
}

fn strike(
  edit track: Track,
  at: Int,
  setting: Setting,
  force: F64,
  tuning: F64,
  weight: F64 = 1.0,
) {
  // No shoe or floor is let off striking.
  claim Track.add(at: at) called

  (tick, knock) = (sole(setting.shoes).tick, sole(setting.shoes).knock)
  floor = surface(setting.floor)
  track.burst(at, tick.pitch * floor.brightness * tuning, tick.decay, 1.6 * tick.level * force)

  // Wood and leather ring at several pitches that aren't in tune with one another.
  for (ratio, share) in [(1.0, 1.0), (1.59, 0.5), (2.73, 0.3)] {
    knock_level = knock.level * floor.hardness * force * share
    track.ring(at, knock.pitch * tuning * ratio, knock.decay / ratio, knock_level, bend: knock.bend)
    boom_level = floor.boom.level * weight * force * share
    track.ring(at, floor.boom.pitch * tuning * ratio, floor.boom.decay / ratio, boom_level)
  }
}

// A bag makes its noises at random moments, which have nothing to do with the steps.
fn add_bag(edit track: Track, bag: Bag, edit rng: Rng) {
  var at = first_heel_at / 2
  while at < track.length() - 500 {
    level = (0.4 + 0.6 * F64(at) / F64(track.length())) * (0.3 + 0.7 * rng.float())
    match bag {
      :nothing => return
      :groceries => {
        track.burst(at, 3500.0 + 2000.0 * rng.float(), 1.0 + 3.0 * rng.float(), 0.2 * level)
        at += if rng.chance(0.12) { rng.between(120, 380) } else { rng.between(6, 30) }
      }
      :bottles => {
        pitch = 2300.0 + 450.0 * F64(rng.below(3))
        track.ring(at, pitch, 55.0, 0.1 * level)
        track.ring(at, pitch * 2.32, 30.0, 0.07 * level)
        at += if rng.chance(0.4) { rng.between(40, 110) } else { rng.between(250, 700) }
      }
    }
  }
}
