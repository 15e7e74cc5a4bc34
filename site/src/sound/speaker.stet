// The page's only use of Web Audio. It's behind a port, so that a test can listen to what's played.
import browser
import ./track { sample_rate }

pub port Speaker {
  // Plays these samples in place of whatever is playing. Returns false if the browser has no sound.
  play(samples: [F32]) -> Bool
  hush()
}

pub data BrowserSpeaker {}

pub BrowserSpeaker is Speaker {
  fn play(self, samples: [F32]) -> Bool { start(samples) }
  fn hush(self) { stop() }
}

// A browser allows sound only after a click or a key press, so this is made for the first sound.
var audio: AudioContext? = none
var playing: AudioBufferSourceNode? = none

fn start(samples: [F32]) -> Bool {
  if @audio is none and window.supports("AudioContext") {
    @audio = AudioContext(sample_rate: sample_rate)
  }

  context = @audio else return false
  wake(context)

  buffer = AudioBuffer(length: samples.size, sample_rate: sample_rate)
  buffer.copy_to_channel(samples, 0)
  source = AudioBufferSourceNode(context, buffer: buffer)
  source.connect(context.destination)
  stop()
  source.start()
  @playing = source
  true
}

fn stop() {
  if @playing is some(source) { source.stop() }
  @playing = none
}

// A phone suspends the sound for a call or a locked screen. If it won't resume now, the next sound
// asks again.
action wake(context: AudioContext) {
  restart if running

  await context.resume() catch _ {}
}
