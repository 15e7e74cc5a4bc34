// Where a walker's limbs are at any moment. It's worked out from the same footfalls as the sound,
// so a foot is seen to land just as it's heard to.
import math { pi }
import ../gait { Gait, step_count }
import ./stairs { Point, spot }

// `tilt` is how far the toe is raised, in degrees.
pub data Foot { heel: Point, tilt: F64 }
pub data Leg { knee: Point, ankle: Point, foot: Foot }
pub data Pose { hip: Point, left: Leg, right: Leg }

const landing_tilt = 24.0

// How far a foot drags in each millisecond of a scuff.
const drag_speed = 0.09

// How many heels have landed by this time.
pub fn steps_taken(gait: Gait, time: F64) -> Int {
  var steps = 0
  while steps < step_count and F64(gait.footfall(steps).heel_at) <= time { steps += 1 }
  steps
}

pub fn pose_at(gait: Gait, time: F64, leg_length: F64) -> Pose {
  hip = hip_at(gait, time, leg_length)
  Pose {
    hip,
    left: reach(hip, foot_at(gait, time, 0), leg_length),
    right: reach(hip, foot_at(gait, time, 1), leg_length),
  }
}

// The left foot, whose side is 0, takes the even steps.
fn foot_at(gait: Gait, time: F64, side: Int) -> Foot {
  coming = steps_taken(gait, time)
  if coming < step_count and coming % 2 == side { return swinging(gait, time, coming) }

  planted = coming - 1 - (coming - 1 - side).floor_mod(2)
  if planted < 0 { return Foot { heel: spot(planted), tilt: 0.0 } }
  fall = gait.footfall(planted)
  Foot { heel: spot(planted), tilt: landing_tilt * (1.0 - share(time, fall.heel_at, fall.toe_at)) }
}

// A foot leaves the floor as the other lands, swings to just short of its spot, and drags the rest.
fn swinging(gait: Gait, time: F64, step: Int) -> Foot {
  fall = gait.footfall(step)
  touchdown = spot(step).plus(-drag_speed * F64(gait.scuff), 0.0)
  if time >= F64(fall.scuff_at) {
    heel = touchdown.toward(spot(step), share(time, fall.scuff_at, fall.heel_at))
    return Foot { heel, tilt: landing_tilt }
  }

  swung = ease(share(time, heel_before(gait, step), fall.scuff_at))
  lift = (pi * swung).sin()
  Foot {
    heel: spot(step - 2).toward(touchdown, swung).plus(0.0, -22.0 * lift),
    tilt: landing_tilt * swung - 40.0 * lift,
  }
}

// The hip is midway between the feet as each one lands, and the legs straighten on the last step.
fn hip_at(gait: Gait, time: F64, leg_length: F64) -> Point {
  step = min(steps_taken(gait, time), step_count - 1)
  progress = share(time, heel_before(gait, step), gait.footfall(step).heel_at)
  from = spot(step - 2).toward(spot(step - 1), 0.5)
  to = spot(step - 1).toward(spot(step), 0.5)
  upright = if step == step_count - 1 { ease(progress) } else { 0.0 }
  bob = 4.0 * (pi * progress).sin()
  from.toward(to, progress).plus(8.0, -leg_length * (0.98 + 0.11 * upright) - bob)
}

// Bends the knee forward by as much as it takes for the leg to reach the foot.
fn reach(hip: Point, foot: Foot, leg_length: F64) -> Leg {
  ankle = foot.heel.plus(6.0, -12.0)
  (across, down) = (ankle.x - hip.x, ankle.y - hip.y)
  span = across.hypot(down)
  bend = max(0.0, leg_length * leg_length - span * span).sqrt() / 2.0
  Leg { knee: hip.toward(ankle, 0.5).plus(bend * down / span, -bend * across / span), ankle, foot }
}

fn heel_before(gait: Gait, step: Int) -> Int {
  if step == 0 { 0 } else { gait.footfall(step - 1).heel_at }
}

// How far `time` is from `start` to `end`, from 0 to 1.
fn share(time: F64, start: Int, end: Int) -> F64 {
  ((time - F64(start)) / F64(max(1, end - start))).clamp(0.0, 1.0)
}

fn ease(share: F64) -> F64 { share * share * (3.0 - 2.0 * share) }
