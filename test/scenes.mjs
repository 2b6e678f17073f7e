#!/usr/bin/env node
// Measures what a scene says and shows against the names of those at home, all through its motion.
import assert from "node:assert/strict"
import { saved, test } from "./lib/chromium.mjs"
import { crowdedSave } from "./lib/tour.mjs"

// This runs in the page. The actors take no time to walk, and then act until they're interrupted.
function holdScenes() {
  const wait = setTimeout, now = performance.now.bind(performance)
  let skipped = 0
  performance.now = () => now() + skipped
  window.setTimeout = (then, ms) => {
    if (ms > 1000) return 0
    return ms < 500 ? wait(then, ms) : wait(() => { skipped += ms; then() })
  }
}

// A yard of ten with nothing left to say, and with short stories, so that it's quick to play.
function quietSave(belly) {
  const yard = JSON.parse(saved("yard_before_loans"))
  for (const creature of yard.creatures) Object.assign(creature, { belly, mood: "calm" })
  for (const limb of yard.troupe.limbs) limb.story = limb.story.slice(-1)
  return JSON.stringify({ ...yard, debts: [], moment: 0, diary: [] })
}

// Plays the first moment of a save again and again, until the diary matches.
async function bringAbout(tab, save, pattern) {
  await tab.run((save, pattern) => {
    for (let tries = 0; tries < 50_000; tries++) {
      localStorage.yard = save
      document.querySelector("[aria-label='Wait a moment']").click()
      if (JSON.stringify(JSON.parse(localStorage.yard).diary).match(pattern)) return
    }
    throw new Error(`the creatures never did ${pattern}`)
  }, save, pattern)
}

const berries = (from, to) => [quietSave(0), `"shared":\\["${from}","${to}"`]
const treading = (from, to) => [quietSave(4), `"tripped":\\["${from}","${to}"`]

// This runs in the page. A later part of the picture is painted over an earlier one.
function findHidden() {
  const picture = document.querySelector(".picture"), frame = picture.getBoundingClientRect()
  const parts = [...picture.querySelectorAll("text:not(.name-target), path, circle, ellipse, rect")]
  const names = parts.filter(part => part.matches(".name-tag"))
  const words = parts.filter(part => part.matches("text:not(.name-tag)"))
  const nameOf = part => part.textContent ? `"${part.textContent}"` : `.${part.classList}`
  const meet = (a, b) => a.left < b.right && b.left < a.right && a.top < b.bottom && b.top < a.bottom

  // Hiding the picture for an instant starts its animations again.
  picture.style.display = "none"
  picture.getBoundingClientRect()
  picture.style.display = ""
  const animations = [...picture.querySelectorAll(".effects")].flatMap(it => it.getAnimations({ subtree: true }))

  const faults = new Set()
  for (let time = 0; time <= 2200; time += 70) {
    for (const animation of animations) animation.currentTime = time
    for (const text of [...names, ...words]) {
      const box = text.getBoundingClientRect()
      for (const over of parts.slice(parts.indexOf(text) + 1)) {
        if (meet(box, over.getBoundingClientRect())) faults.add(`${nameOf(over)} lies over ${nameOf(text)}`)
      }

      if (box.left < frame.left || box.right > frame.right || box.top < frame.top || box.bottom > frame.bottom) {
        faults.add(`${nameOf(text)} leaves the frame`)
      }
    }
  }

  return { faults: [...faults], names: names.map(it => it.textContent), words: words.map(it => it.textContent) }
}

test("berries for Odo or Wimple, or treading on them, hides neither Dumpkin's name nor Fen's", async tab => {
  await tab.open({ save: quietSave(4), isAnimated: true, prepare: holdScenes })
  const faults = []
  for (const host of ["odo", "wimple"]) {
    for (const [chance, noise] of [[berries, "munch, munch"], [treading, "squash"]]) {
      await bringAbout(tab, ...chance("pip", host))
      await tab.until(noise => document.querySelector(".effects")?.textContent == noise, noise)
      for (const width of [1366, 360]) {
        await tab.resize(width, 768)
        const seen = await tab.run(findHidden)
        assert.deepEqual(seen.words, [noise])
        assert(await tab.run(() => document.querySelector(".effects text").getBoundingClientRect().height) >= 11)
        assert(seen.names.includes("Dumpkin") && seen.names.includes("Fen"))
        faults.push(...seen.faults.map(fault => `${host}, at ${width}: ${fault}`))
      }
    }
  }

  assert.deepEqual(faults, [])
})

// The names are largest in the narrowest picture, and stop shrinking once that's 650 pixels wide.
async function faultsAtAnyWidth(tab, scene) {
  await tab.until(() => !document.querySelector(".figure.walking"))
  const faults = []
  for (const width of [320, 360, 480, 1366]) {
    await tab.resize(width, 768)
    const seen = await tab.run(findHidden)
    assert(seen.names.length >= 5)
    faults.push(...seen.faults.map(fault => `${scene}, at ${width}: ${fault}`))
  }
  return faults
}

test("whoever a chance befalls, its words and the names keep clear of each other", async tab => {
  await tab.open({ save: quietSave(4), isAnimated: true, prepare: holdScenes })
  const faults = []
  for (const host of ["mossop", "tansy", "odo", "brack", "wimple", "pip", "nib", "dumpkin", "fen", "tuppy"]) {
    for (const chance of [berries, treading]) {
      // The visitor's own name goes with it, so it's one that's far from the host's.
      await bringAbout(tab, ...chance(["tuppy", "brack"].includes(host) ? "(odo|wimple)" : "(tuppy|brack)", host))
      await tab.until(() => !!document.querySelector(".effects text"))
      faults.push(...await faultsAtAnyWidth(tab, `${chance.name} for ${host}`))
    }
  }

  assert.deepEqual(faults, [])
})

const scenes = {
  "a meal": ["Fen", "Feed"],
  "digging": ["Knuckles VIII, Right arm", "Dig"],
  "climbing": ["Climb"],
  "drumming": ["Drum"],
  "moving a limb": ["Move it", "Left leg, with Knuckles IX"],
  "a loan": ["Mossop", "Mitten, Left leg", "Trade it", "Trade with Brack", "Sigh", "Lend"],
  "a dream of digging": ["Live the dream"],
  "another loan": ["Tansy", "Old Stick, Left arm", "Trade it", "Trade with Fen", "Old Stick V", "Lend"],
  "a dream of climbing": ["Live the dream"],
  "a third loan": ["Pip", "Tiptoe III, Right leg", "Trade it", "Trade with Wimple", "Lanky", "Lend"],
  "a dream of drumming": ["Live the dream"],
  "giving back": ["Give it back"],
}

test("nothing in any other scene lies over a name, or over the scene's words", async tab => {
  await tab.open({ save: crowdedSave(), isAnimated: true, prepare: holdScenes })
  const faults = []
  for (const [scene, presses] of Object.entries(scenes)) {
    await tab.press(...presses)
    faults.push(...await faultsAtAnyWidth(tab, scene))
  }

  assert.deepEqual(faults, [])
})

test("nor does anything when a baby buds", async tab => {
  const yard = JSON.parse(saved("yard_before_moving"))
  yard.creatures[2].hearts = 3
  await tab.open({ save: JSON.stringify(yard), isAnimated: true, prepare: holdScenes })
  await tab.press("Let Odo bud")
  assert.deepEqual(await faultsAtAnyWidth(tab, "budding"), [])
})
