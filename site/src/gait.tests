test "a limping walk is long and short in turn" {
  gait = Gait { pace: 600, unevenness: 80, roll: 100, scuff: 50 }
  expect gait.footfall(0) == Footfall { scuff_at: 450, heel_at: 500, toe_at: 600 }
  expect gait.footfall(1) == Footfall { scuff_at: 1130, heel_at: 1180, toe_at: 1280 }
  expect gait.footfall(2) == Footfall { scuff_at: 1650, heel_at: 1700, toe_at: 1800 }
}
