// What the page tests share: a speaker that they can listen to.
import ./sound/speaker { Speaker }

pub data FakeSpeaker { heard: List<F32> = [], is_broken: Bool = false }

pub FakeSpeaker is Speaker {
  fn play(edit self, samples: [F32]) -> Bool {
    @heard = samples
    not @is_broken
  }

  fn hush(edit self) { @heard = [] }
}
