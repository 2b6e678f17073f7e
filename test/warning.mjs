#!/usr/bin/env node
// Reads the warning of unsaved play from its pixels, since a page test can't see a dialog's shade.
import assert from "node:assert/strict"
import { fillStorage, test } from "./lib/chromium.mjs"

// How bright each pixel is down the window's left edge, which no dialog reaches.
async function leftEdge(tab) {
  const { data } = await tab.send("Page.captureScreenshot")
  return tab.run(async png => {
    const image = await createImageBitmap(new Blob([Uint8Array.from(atob(png), c => c.charCodeAt(0))]))
    const pen = new OffscreenCanvas(1, image.height).getContext("2d")
    pen.drawImage(image, 0, 0)
    const { data } = pen.getImageData(0, 0, 1, image.height)
    return Array.from({ length: image.height }, (_, y) => data[4 * y] + data[4 * y + 1] + data[4 * y + 2])
  }, data)
}

test("a dialog's shade stops at the top of the warning, and doesn't dim it", async tab => {
  await tab.open()
  await tab.resize(360, 640)
  await tab.run(fillStorage)
  await tab.press("Feed")
  const top = await tab.run(() => document.querySelector(".unsaved").getBoundingClientRect().top)
  const before = await leftEdge(tab)

  // The dialog's own faint shadow does reach the warning, and would be mistaken for the shade.
  await tab.press("Trade it")
  await tab.run(() => { document.querySelector("dialog").style.boxShadow = "none" })
  const after = await leftEdge(tab)
  assert.equal(after.findIndex((brightness, y) => brightness >= before[y]), top)
  assert.deepEqual(after.slice(top), before.slice(top))
})
