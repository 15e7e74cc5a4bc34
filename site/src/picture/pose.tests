test "each heel is on its stair when it's heard, and each toe is down when it's heard" (
  gait: Gait,
) {
  for step in 0..step_count {
    fall = gait.footfall(step)
    expect foot_at(gait, F64(fall.heel_at), step % 2) == Foot { heel: spot(step), tilt: 24.0 }
    expect foot_at(gait, F64(fall.toe_at), step % 2) == Foot { heel: spot(step), tilt: 0.0 }
  }
}

test "no part of a walker jumps from one moment to the next" (gait: Gait) {
  var before = pose_at(gait, 0.0, 80.0)
  for time in 5..9000 by 5 {
    pose = pose_at(gait, F64(time), 80.0)
    for (from, to) in [
      (before.hip, pose.hip),
      (before.left.ankle, pose.left.ankle),
      (before.right.ankle, pose.right.ankle),
    ] {
      expect (to.x - from.x).hypot(to.y - from.y) < 6.0
    }

    before = pose
  }
}
