#!/usr/bin/env node
// Opens the built page in Chromium, and records what it really sends to the loudspeaker. A page
// test can't do that, since it only hears a fake Speaker.
import assert from "node:assert/strict"
import { inChromium, serveSite, until } from "./support/chromium.mjs"

const game = {
  household: {
    family: "okafor",
    gaits: [
      { pace: 830, unevenness: 80, roll: 45, scuff: 0 },
      { pace: 500, unevenness: 40, roll: 125, scuff: 65 },
      { pace: 720, unevenness: 0, roll: 165, scuff: 195 },
      { pace: 610, unevenness: 120, roll: 85, scuff: 130 },
    ],
  },
  met: ["gran", "mother", "father", "child"],
  blocks: [],
}

// Ada's is the second walk. These are in milliseconds from the start of her first scuff.
const adasHeels = [65, 605, 1065, 1605, 2065, 2605, 3065, 3605, 4065, 4605]
const adasToes = adasHeels.map(heel => heel + 125)

async function checkSpeaker(run) {
  const press = name => until(`the page shows "${name}"`, () => run(`press("${name}")`))
  const record = async length => {
    await until("the recording is long enough", () => run(`levels.length >= ${length}`))
    return run("levels")
  }

  await press("Listen to Nana Bea")
  await until("the first walk is heard", () => run("levels.some(level => level > 0.2)"))

  // Every walk begins with a silence, which is only heard if the one before it has stopped.
  await press("Listen to Ada")
  const levels = await record(7000)
  const gap = levels.findIndex((_, at) => isSilent(levels.slice(at, at + 200)))
  const start = levels.findIndex((level, at) => at > gap && level > 0)
  assert(gap >= 0 && start >= 0, "the second walk didn't take the place of the first")

  const walk = levels.slice(start)
  for (const due of [...adasHeels, ...adasToes]) {
    const heard = onsetNear(walk, due)
    assert(Math.abs(heard - due) <= 2, `a strike that's due at ${due} ms came at ${heard} ms`)
    const level = Math.max(...walk.slice(due, due + 10))
    assert(level > 0.2 && level < 0.86, `the strike at ${due} ms has a level of ${level}`)
  }

  // A phone does this for a call.
  await run("audio.suspend()")
  await press("Listen to Nana Bea")
  await until("the sound wakes again", () => run("levels.some(level => level > 0.2)"))

  await press("Mon")
  assert(isSilent((await record(2000)).slice(1000)), "the walk went on after its screen was left")
}

const isSilent = levels => levels.every(level => level === 0)

// The millisecond within 40 of `near` at which the sound jumps the most.
function onsetNear(levels, near) {
  const sumFrom = at => levels.slice(at, at + 6).reduce((sum, level) => sum + level, 0)
  const jump = at => sumFrom(at) - sumFrom(at - 6)
  const moments = Array.from({ length: 81 }, (_, i) => near - 40 + i)
  return moments.reduce((best, at) => (jump(at) > jump(best) ? at : best))
}

// Runs on the audio thread, and reports the loudest sample of each millisecond. It keeps time by
// counting samples, so a busy machine doesn't change what's measured.
function recorder() {
  let peak = 0, elapsed = 0
  registerProcessor("recorder", class extends AudioWorkletProcessor {
    process([[samples = new Float32Array(128)]]) {
      const levels = []
      for (const sample of samples) {
        peak = Math.max(peak, Math.abs(sample))
        elapsed += 1000
        if (elapsed >= sampleRate) {
          levels.push(peak)
          peak = 0
          elapsed -= sampleRate
        }
      }
      this.port.postMessage(levels)
      return true
    }
  })
}

// Runs in the tab before the page does, and puts the recorder in the loudspeaker's place.
function prepare(game) {
  localStorage.setItem("footsteps", JSON.stringify(game))
  window.levels = []

  // Each press begins a new recording.
  window.press = name => {
    const button = [...document.querySelectorAll("button")]
      .find(each => (each.ariaLabel ?? each.textContent) === name)
    window.levels = []
    button?.click()
    return button !== undefined
  }

  window.AudioContext = class extends AudioContext {
    #tap = new GainNode(this)

    constructor(options) {
      super(options)
      window.audio = this
      this.audioWorklet.addModule("/recorder.js").then(() => {
        const node = new AudioWorkletNode(this, "recorder")
        node.port.onmessage = message => window.levels.push(...message.data)
        this.#tap.connect(node).connect(super.destination)
      })
    }

    get destination() { return this.#tap }
  }
}

const { url } = await serveSite("/", { "recorder.js": `(${recorder})()` })
await inChromium(url, `(${prepare})(${JSON.stringify(game)})`, async run => {
  await until("the page loads", () => run(`"press" in window`))
  await checkSpeaker(run)
})
