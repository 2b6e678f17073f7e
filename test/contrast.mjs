#!/usr/bin/env node
// Reads the page from its pixels with forced colors on, as in a Windows contrast theme.
import assert from "node:assert/strict"
import { test } from "./lib/chromium.mjs"
import { crowdedSave, tour } from "./lib/tour.mjs"

// This runs in the page, on a picture of the window. It looks at the top dialog if one is open.
async function readPixels(png) {
  const image = await createImageBitmap(new Blob([Uint8Array.from(atob(png), c => c.charCodeAt(0))]))
  const pen = new OffscreenCanvas(image.width, image.height).getContext("2d", { willReadFrequently: true })
  pen.drawImage(image, 0, 0)

  // Luminance and contrast are WCAG's, which asks for 4.5 in words and 3 in marks.
  const linear = byte => byte <= 10 ? byte / 3294 : ((byte / 255 + .055) / 1.055) ** 2.4
  const contrast = (a, b) => (Math.max(a, b) + .05) / (Math.min(a, b) + .05)
  function shades({ x, y, width, height }, inset = 0) {
    const { data } = pen.getImageData(x + inset, y + inset, width - 2 * inset, height - 2 * inset)
    return Array.from({ length: data.length / 4 }, (_, i) =>
      .2126 * linear(data[4 * i]) + .7152 * linear(data[4 * i + 1]) + .0722 * linear(data[4 * i + 2])
    ).sort((a, b) => a - b)
  }

  const boxOf = element => element.getBoundingClientRect()
  const fillOf = box => { const all = shades(box); return all[all.length >> 1] }
  const spread = all => contrast(all[0], all.at(-1))
  const scope = [...document.querySelectorAll("dialog[open], :popover-open:not(.toasts)")].at(-1) ?? document.body
  const all = selector => [...scope.querySelectorAll(selector)].filter(it => it.checkVisibility())

  const readable = [], faint = []
  const texts = document.createTreeWalker(scope, NodeFilter.SHOW_TEXT)
  for (let node; node = texts.nextNode();) {
    const range = new Range()
    range.selectNode(node)
    const box = [...range.getClientRects()].sort((a, b) => b.width - a.width)[0]
    if (!box || !/\w/.test(node.data) || node.parentElement.closest(".name-target")) continue

    // What has been scrolled away, or is only for a screen reader, isn't in the picture.
    const there = document.elementsFromPoint(box.x + box.width / 2, box.bottom - 2)
    if (!there.includes(node.parentElement) && !node.parentElement.closest("svg, :disabled")) continue
    if (spread(shades(box, 1)) >= 4.5) readable.push(node.data.trim())
    else faint.push(node.data.trim())
  }

  const picked = { standing: [], lost: [] }
  for (const it of all("[aria-selected=true], [aria-pressed=true], [aria-current=page]")) {
    const other = it.nextElementSibling ?? it.previousElementSibling ?? it.closest("nav")
    const standsOut = contrast(fillOf(boxOf(it)), fillOf(boxOf(other))) >= 3
    picked[standsOut ? "standing" : "lost"].push(it.ariaLabel ?? it.textContent)
  }

  // A pip is ● if it's solid, ○ if it's only an outline, and a space if it can't be seen.
  const pips = all(".pips, .bar").map(row => {
    const paper = fillOf(boxOf(row.closest("dialog, .care")))
    const seen = [...row.children].map(boxOf).map(box => {
      const middle = { x: box.x + box.width / 2, y: box.y + box.height / 2, width: 1, height: 1 }
      if (contrast(fillOf(middle), paper) >= 3) return "●"
      return shades(box).some(shade => contrast(shade, paper) >= 3) ? "○" : " "
    })
    const meant = [...row.children].map(pip => pip.matches(".filled") ? "●" : "○")
    return { seen: seen.join(""), meant: meant.join("") }
  })

  return { readable, faint, picked, pips }
}

async function look(tab) {
  const { data } = await tab.send("Page.captureScreenshot", { optimizeForSpeed: true })
  return tab.run(readPixels, data)
}

const missing = (wanted, seen) => wanted.filter(word => !seen.includes(word))

for (const forcedTheme of ["light", "dark"]) {
  test(`Mossop's card and a trade with Tansy can be read in the ${forcedTheme} theme`, async tab => {
    await tab.open({ forcedTheme })
    await tab.press("Mossop")
    let seen = await look(tab)
    assert.deepEqual(seen.pips.slice(0, 2).map(row => row.seen), ["●●●●", "●○○"])
    assert.deepEqual(seen.faint, [])
    assert.deepEqual(missing(["Mossop", "Old Stick"], seen.readable), [])
    assert.deepEqual(missing(["Mossop", "Old Stick, Left arm"], seen.picked.standing), [])

    await tab.press("Mitten, Right arm", "Dig")
    seen = await look(tab)
    assert.deepEqual([seen.pips[0].seen, seen.pips[2].seen], ["●●●○", "●●" + "○".repeat(13)])

    await tab.press("Trade it", "Trade with Tansy", "Flit")
    seen = await look(tab)
    assert.deepEqual(seen.faint, [])
    assert.deepEqual(missing(["Tansy", "Mitten", "Flit", "calm", "cheery"], seen.readable), [])
    assert.deepEqual(seen.picked, { standing: ["Trade with Tansy", "Mitten", "Flit"], lost: [] })
  })

  test(`every word, pick and pip on every screen can be seen in the ${forcedTheme} theme`, async tab => {
    await tab.open({ forcedTheme, save: crowdedSave() })
    await tab.resize(1100, 2400)
    const faults = await tour(tab, async () => {
      const { readable, faint, picked, pips } = await look(tab)
      assert.notDeepEqual(readable, [])
      return [
        ...faint.map(words => `"${words}" is too faint`),
        ...picked.lost.map(name => `${name} doesn't stand out as picked`),
        ...pips.filter(row => row.seen != row.meant).map(row => `${row.meant} looks like "${row.seen}"`),
      ]
    })
    assert.deepEqual(faults, [])
  })
}
