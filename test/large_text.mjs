#!/usr/bin/env node
// Measures the page in narrow windows, with the browser's own font size turned up.
import assert from "node:assert/strict"
import { test } from "./lib/chromium.mjs"
import { crowdedSave, tour } from "./lib/tour.mjs"

// This runs in the page, and says what doesn't fit. It looks at the top dialog if one is open.
function findMisfits() {
  const sidewaysRows = ".minds, .listeners, div:has(> table)"
  const frames = "button, li, dialog, :popover-open, .care, .album, .theater, html"
  const dialog = [...document.querySelectorAll("dialog[open]")].at(-1)
  const scope = dialog ?? document.body
  const boxOf = element => element.getBoundingClientRect()
  const nameOf = element => element.ariaLabel ?? (element.textContent.slice(0, 30) || element.className)
  const isShown = element => element.checkVisibility() && !element.closest("svg, select, .sr-only")
    && getComputedStyle(element.closest("thead") ?? element).clipPath != "inset(50%)"
  const faults = new Set()

  function checkInside(name, box, parent) {
    for (let frame = parent; frame && !frame.matches(sidewaysRows); frame = frame.parentElement) {
      const { left, right } = boxOf(frame)
      if (frame.matches(frames) && (box.left < left - .5 || box.right > right + .5)) {
        return faults.add(`${name} sticks out`)
      }
      if (frame.matches(":popover-open, dialog")) return
    }
  }

  for (const element of [document.documentElement, scope, ...scope.querySelectorAll("*")].filter(isShown)) {
    const clips = element.matches("html") || getComputedStyle(element).overflowX != "visible"
    if (clips && element.clientWidth > 1 && element.scrollWidth > element.clientWidth && !element.matches(sidewaysRows)) {
      faults.add(`<${element.localName} ${element.className}> is cut off, or scrolls sideways`)
    }

    if (element.matches("button, .pips, .bar, dialog, :popover-open")) {
      const parent = element.matches("dialog, :popover-open") ? document.documentElement : element.parentElement
      checkInside(nameOf(element), boxOf(element), parent)
    }

    if (element.matches(":is(.pips, .bar) i") && boxOf(element).width < 3) faults.add("a pip is squeezed away")
  }

  // Every word is in one piece, inside all that frames it, and clear of the others on its layer.
  const words = [], texts = document.createTreeWalker(scope, NodeFilter.SHOW_TEXT)
  for (let node; node = texts.nextNode();) {
    if (!isShown(node.parentElement)) continue
    const layer = node.parentElement.closest("footer, :popover-open, .unsaved, .theater, .diary")
    for (const { 0: word, index } of node.data.matchAll(/\w+/g)) {
      const range = new Range()
      range.setStart(node, index)
      range.setEnd(node, index + word.length)
      const pieces = [...range.getClientRects()], box = boxOf(range)
      if (pieces.some(piece => piece.top > pieces[0].bottom - 4)) faults.add(`"${word}" is broken in two`)
      checkInside(`"${word}"`, box, node.parentElement)

      const middle = box.top + box.height / 2
      const under = words.find(other => other.layer == layer && other.top < middle && middle < other.bottom
        && other.left < box.right - 1 && box.left + 1 < other.right)
      if (under) faults.add(`"${word}" lies on "${under.word}"`)
      words.push({ word, layer, ...box.toJSON() })
    }
  }

  // Scrolling down brings all of each button into view, with nothing on top of it.
  for (const target of dialog?.querySelectorAll("button:not(.link), .reach") ?? []) {
    dialog.scrollTop += boxOf(target).top - boxOf(dialog).top - 4
    const { top, bottom, left, width } = boxOf(target)
    const isHit = y => target.contains(document.elementFromPoint(left + width / 2, y))
    if (!target.closest(".listeners > :not(:first-child)") && !(isHit(top + 2) && isHit(bottom - 2))) {
      faults.add(`${nameOf(target)} can't be scrolled to`)
    }
  }

  const warning = document.querySelector(".unsaved")
  if (dialog && warning && boxOf(dialog).bottom > boxOf(warning).top) faults.add("the warning is covered")

  dialog?.scrollTo(0, 0)
  return [...faults]
}

for (const [width, text] of [[360, 20], [360, 24], [390, 20], [390, 24], [320, 16]]) {
  test(`Tansy's card and a trade with it fit ${width} pixels, with text of ${text}`, async tab => {
    await tab.open()
    await tab.resize(width, 640, text)
    assert.equal(await tab.run(() => getComputedStyle(document.documentElement).fontSize), `${text}px`)
    assert.deepEqual(await tab.run(findMisfits), [])
    await tab.press("Mossop", "Mitten, Right arm", "Trade it", "Trade with Tansy", "Flit")
    assert.deepEqual(await tab.run(findMisfits), [])
  })
}

// The layout changes at 40 and at 60 times the text's size, and is tightest just past those.
const windows = [
  [320, 568, 16], [360, 640, 16], [360, 640, 20], [360, 640, 24], [390, 844, 24], [480, 800, 24],
  [740, 360, 24], [641, 800, 16], [961, 800, 24], [961, 800, 16], [1366, 768, 24], [1441, 800, 24],
]

for (const [width, height, text] of windows) {
  test(`every screen fits ${width} by ${height} pixels, with text of ${text}`, async tab => {
    await tab.open({ save: crowdedSave() })
    await tab.resize(width, height, text)
    assert.deepEqual(await tour(tab, () => tab.run(findMisfits)), [])
  })
}
