#!/usr/bin/env node
// Listens to what the page sends to the speakers. All times are in seconds, by the sound's own clock.
import assert from "node:assert/strict"
import { test } from "./lib/chromium.mjs"

// This runs in the page. It takes the speakers' place, and keeps the peak of every 1024 samples.
function eavesdrop() {
  const listener = `registerProcessor("ear", class extends AudioWorkletProcessor {
    peak = 0
    process([[samples = []]]) {
      this.peak = Math.max(this.peak, ...samples.map(Math.abs))
      if (currentFrame % 1024 == 0) {
        this.port.postMessage({ time: currentTime, peak: this.peak })
        this.peak = 0
      }
      return true
    }
  })`

  window.AudioContext = class extends AudioContext {
    #speakers = new GainNode(this)
    get destination() { return this.#speakers }

    constructor() {
      super()
      if (window.ear) throw new Error("the test can only follow one clock")
      window.ear = { context: this, peaks: [] }
      const address = URL.createObjectURL(new Blob([listener], { type: "text/javascript" }))
      this.audioWorklet.addModule(address).then(() => {
        const node = new AudioWorkletNode(this, "ear")
        node.port.onmessage = event => ear.peaks.push(event.data)
        this.#speakers.connect(node).connect(super.destination)
      })
    }
  }
}

async function openWithSound(tab, save) {
  await tab.send("Page.setBypassCSP", { enabled: true })
  await tab.open({ save, prepare: eavesdrop })
  await tab.press("Play sounds")
  await waitUntil(tab, .6)
}

const waitUntil = (tab, time) => tab.until(time => ear.peaks.at(-1)?.time > time, time)

// Returns when it was pressed.
const pressTimed = (tab, label) => tab.run(label => {
  document.querySelector(`[aria-label="${label}"]`).click()
  return ear.context.currentTime
}, label)

const now = tab => tab.run(() => ear.context.currentTime)

async function peaks(tab, from, to) {
  await waitUntil(tab, to)
  const all = await tab.run(() => ear.peaks)
  return all.filter(({ time }) => from <= time && time <= to).map(({ peak }) => peak)
}

const loudest = async (tab, from, to) => Math.max(...await peaks(tab, from, to))

// A note starts at 0.18, and has died down to a tenth of that by the next.
const countNotes = async (tab, from, to) =>
  (await peaks(tab, from, to)).filter((peak, i, all) => peak > .05 && !(all[i - 1] > .05)).length

async function muteADream(tab) {
  await openWithSound(tab)
  await tab.press("Mossop", "Mitten, Right arm", "Dig", "Dig", "Dig")
  await tab.press("Trade it", "Trade with Brack", "Pinch", "Lend", "Live the dream")
  await tab.until(() => !!document.querySelector(".fanfare") && ear.peaks.at(-1).peak > 0)
  return pressTimed(tab, "Mute")
}

test("Mute silences a dream's tune within a fifth of a second", async tab => {
  const muted = await muteADream(tab)
  assert.equal(await loudest(tab, muted + .2, muted + 3.5), 0)
})

test("Play sounds brings back none of that tune, and the next one is played whole", async tab => {
  const muted = await muteADream(tab)
  await waitUntil(tab, muted + .5)
  const resumed = await pressTimed(tab, "Play sounds")
  assert.equal(await countNotes(tab, muted + .2, resumed + 3), 1)
  assert.equal(await loudest(tab, resumed + .6, resumed + 3), 0)

  const fed = await now(tab)
  await tab.press("Feed Tansy")
  await tab.until(() => !!document.querySelector(".picture .reaching"))
  assert.equal(await countNotes(tab, fed, await now(tab) + 1.5), 4)
})

// Each has the time after which Mute is pressed. The actors walk for 0.9 before their tune begins.
const happenings = [
  [1.2, "Feed Tansy"],
  [1, "Mossop", "Drum"],
  [.95, "Tansy", "Trade it", "Flop", "Swap"],
  [1.1, "Wimple", "Boing, Left leg", "Move it", "Right leg, with Stomp"],
  [.3, "Wait a moment"],
]

for (const [delay, ...presses] of happenings) {
  test(`the page is silent for as long as it's muted: ${presses.join(", ")}`, async tab => {
    await openWithSound(tab)
    await tab.press(...presses)
    await waitUntil(tab, await now(tab) + delay)

    // The button's own note is cut short too, and a tune that begins meanwhile is never heard.
    await tab.press("Mute", "Play sounds")
    const muted = await pressTimed(tab, "Mute")
    await tab.press("Brack", "Drum")
    await tab.until(() => !!document.querySelector("[data-who=brack] .at-work"))
    await waitUntil(tab, await now(tab) + .3)
    const resumed = await pressTimed(tab, "Play sounds")
    assert.equal(await loudest(tab, muted + .2, resumed - .05), 0)
    assert.equal(await countNotes(tab, muted + .2, resumed + 1.5), 1)
  })
}
