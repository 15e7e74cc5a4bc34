test "a ring starts when it's told to, at its pitch, and dies away" {
  var track = Track(300)
  track.ring(100, 1000.0, 20.0, 0.5)
  outline = track.outline(10)
  expect outline[..10].all(peak => peak == 0.0)
  expect 0.45 < outline[10] <= 0.5
  expect outline[20] < 0.01

  rises = range_of(3200, 4800).count(i => track.samples[i] <= 0.0 and track.samples[i + 1] > 0.0)
  expect 50 <= rises <= 51
}

fn range_of(from: Int, to: Int) -> List<Int> { List.filled_by(to - from, i => from + i) }

test "a rub lasts exactly as long as it's told to, and stays steady at any pitch" {
  var track = Track(300)
  track.rub(100, 100, each(200.0, 2000.0, 9000.0), 0.2)
  for i, peak in track.outline(10) {
    expect if 10 <= i < 20 { 0.02 < peak < 0.8 } else { peak == 0.0 }
  }
}

test "an echo follows its sound, and fades" {
  var track = Track(1000)
  track.burst(100, 1000.0, 2.0, 1.0)
  track.echo(80.0, 0.1)
  outline = track.outline(100)
  expect outline[0] == 0.0
  expect outline[1] > outline[2] > outline[4] > 0.0
  expect outline[9] < 0.001
}

test "silence stays silent when its peak is set, and a sound past the end is cut off" {
  var track = Track(100)
  track.set_peak(0.5)
  expect track.outline(100) == [0.0]
  track.ring(90, 500.0, 50.0, 3.0)
  track.set_peak(0.5)
  expect track.outline(100) == [0.5]
}
