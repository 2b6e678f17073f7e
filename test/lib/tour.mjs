// Visits every kind of screen that the page has, with the longest names and the largest numbers.
import { fillStorage, saved } from "./chromium.mjs"

// A yard of ten in which every limb is masterly at everything, and the babies' have long names.
export function crowdedSave() {
  const yard = JSON.parse(saved("yard_before_loans"))
  const editions = { old_stick: 1, knuckles: 1, tiptoe: 1 }
  for (const [i, limb] of yard.troupe.limbs.slice(20).entries()) {
    const pattern = ["old_stick", "knuckles", "knuckles", "tiptoe"][i % 4]
    limb.name = { pattern, edition: ++editions[pattern] }
  }

  const lessons = ["mossop", "tansy", "odo"].flatMap(wearer =>
    ["dig", "climb", "drum"].flatMap(chore => Array(3).fill({ day: 1, wearer, event: { learned: [chore, 2] } })))
  for (const limb of yard.troupe.limbs) {
    const [first, ...rest] = limb.story.filter(entry => !entry.event.learned)
    limb.story = [first, ...lessons, ...rest]
  }
  return JSON.stringify(yard)
}

// Each stop has its name, and what to press to get there from the last.
const stops = [
  ["a baby's card", "Fen", "Knuckles VIII, Right arm"],
  ["moving a limb", "Move it"],
  ["a biography", "Never mind", "Biography"],
  ["a trade with nothing chosen", "Close", "Help Odo thank Tansy"],
  ["a trade that's refused", "Drizzle", "Flip"],
  ["a trade that's agreed", "Never mind", "Mossop", "Mitten, Left leg", "Trade it", "Trade with Dumpkin", "Knuckles VII"],
  ["a loan, with a dream in reach", "Lend", "Feed"],
  ["a move that a loan forbids", "Move it"],
  ["the album's dreams", "Never mind", "Live the dream", "Dreams"],
  ["the diary", "Diary"],
  ["the table of limbs", "Every limb"],
  ["the table's filter", "Filter by Mood"],
  ["the table's columns", "Filter by Mood", "Columns"],
  ["the guide", "Columns", "How it works"],
  ["starting over", "Start a new yard"],
]

// Returns the faults that `inspect` finds, each with the stop that it was found at.
export async function tour(tab, inspect) {
  const faults = []
  async function stop(name) {
    for (const fault of await inspect(name)) faults.push(`${name}: ${fault}`)
  }

  for (const [name, ...presses] of stops) {
    await tab.press(...presses)
    await stop(name)
  }

  await tab.run(fillStorage)
  await tab.press("Keep this one", "Back to the yard", "Keepsakes", "Feed")
  await tab.until(() => !!document.querySelector(".unsaved"))
  await stop("the warning of unsaved play")
  await tab.press("Trade it")
  await stop("a trade over that warning")
  return faults
}
