// Drives the built page in Chromium, for what a page test can't set or ask: forced colors, the
// browser's font size, the pixels on the screen and the sound that comes out.
import { spawn } from "node:child_process"
import { mkdtempSync, readFileSync, rmSync } from "node:fs"
import { readFile } from "node:fs/promises"
import { createServer } from "node:http"
import { tmpdir } from "node:os"
import { extname, join } from "node:path"
import { test as nodeTest, after } from "node:test"

const types = { ".html": "text/html", ".js": "text/javascript" }
const server = createServer(async (request, response) => {
  const path = join(process.env.SITE, request.url == "/" ? "index.html" : request.url)
  const body = await readFile(path).catch(() => null)
  response.writeHead(body ? 200 : 404, { "content-type": types[extname(path)] ?? "text/plain" })
  response.end(body)
})
await new Promise(resolve => server.listen(0, "127.0.0.1", resolve))

// Chromium's sandbox won't start as root, and the only page that it opens is ours.
const profile = mkdtempSync(join(tmpdir(), "yard-"))
const chromium = spawn(
  process.env.CHROME ?? process.env.CHROME_PATH ?? "chromium",
  ["--headless", "--no-sandbox", "--remote-debugging-pipe", `--user-data-dir=${profile}`],
  { stdio: ["ignore", "ignore", "ignore", "pipe", "pipe"] },
)

after(async () => {
  const exited = new Promise(resolve => chromium.on("exit", resolve))
  send("Browser.close")
  await exited
  server.close()
  rmSync(profile, { recursive: true, maxRetries: 10 })
})

// Each message of the DevTools protocol is JSON, and ends in a zero byte.
const waiting = new Map()
let lastId = 0, unread = ""
chromium.stdio[4].setEncoding("utf8").on("data", chunk => {
  const messages = (unread + chunk).split("\0")
  unread = messages.pop()
  for (const { id, result, error } of messages.map(text => JSON.parse(text))) {
    if (error) waiting.get(id).reject(new Error(error.message))
    else waiting.get(id)?.resolve(result)
    waiting.delete(id)
  }
})

function send(method, params = {}, sessionId) {
  const id = ++lastId
  chromium.stdio[3].write(JSON.stringify({ id, method, params, sessionId }) + "\0")
  return new Promise((resolve, reject) => waiting.set(id, { resolve, reject }))
}

export const sleep = ms => new Promise(resolve => setTimeout(resolve, ms))

// One of the saves that the page tests keep.
export const saved = name => readFileSync(new URL(`../../site/src/${name}.json`, import.meta.url), "utf8")

// This runs in the page, where every later save then fails.
export function fillStorage() {
  Storage.prototype.setItem = () => { throw new Error("storage is full") }
}

// The body gets a tab with storage of its own, and no page yet.
export function test(title, body) {
  nodeTest(title, { timeout: 300_000 }, async () => {
    const { browserContextId } = await send("Target.createBrowserContext")
    const { targetId } = await send("Target.createTarget", { url: "about:blank", browserContextId })
    const { sessionId } = await send("Target.attachToTarget", { targetId, flatten: true })
    try {
      await body(new Tab((method, params) => send(method, params, sessionId)))
    } finally {
      await send("Target.disposeBrowserContext", { browserContextId })
    }
  })
}

class Tab {
  constructor(send) { this.send = send }

  // Opens a paused yard, which is a new one unless there's a save. `prepare` runs in the page first.
  async open({ save, forcedTheme, isAnimated, prepare = () => {} } = {}) {
    await this.send("Page.enable")
    await this.resize(1366, 768)
    await this.send("Emulation.setEmulatedMedia", {
      features: [
        { name: "prefers-reduced-motion", value: isAnimated ? "no-preference" : "reduce" },
        { name: "forced-colors", value: forcedTheme ? "active" : "none" },
        { name: "prefers-color-scheme", value: forcedTheme ?? "light" },
      ],
    })

    const stored = JSON.stringify({ paused: "true", yard: save })
    await this.send("Page.addScriptToEvaluateOnNewDocument", {
      source: `Object.assign(localStorage, ${stored}); (${prepare})()`,
    })
    await this.send("Page.navigate", { url: `http://127.0.0.1:${server.address().port}/` })
    await this.until(() => !!document.querySelector(".care"))
  }

  // `text` is the font size in the browser's settings.
  async resize(width, height, text = 16) {
    await this.send("Page.setFontSizes", { fontSizes: { standard: text } })
    await this.send("Emulation.setDeviceMetricsOverride", {
      width, height, deviceScaleFactor: 1, mobile: false,
    })
    await this.settle()
  }

  // Calls a function in the page. Its arguments and its result go as JSON.
  async run(code, ...args) {
    const { result, exceptionDetails } = await this.send("Runtime.evaluate", {
      expression: `(${code})(...${JSON.stringify(args)})`,
      awaitPromise: true, returnByValue: true, userGesture: true,
    })
    if (exceptionDetails) throw new Error(exceptionDetails.exception.description)
    return result.value
  }

  async until(code, ...args) {
    for (let tries = 0; !await this.run(code, ...args); tries++) {
      if (tries == 1000) throw new Error(`never came true: ${code}`)
      await sleep(20)
    }
  }

  // Waits for the page to be drawn, and skips to the end of any fade.
  settle() {
    return this.run(async () => {
      await new Promise(requestAnimationFrame)
      for (const animation of document.getAnimations()) {
        if (animation.effect.getComputedTiming().endTime < Infinity) animation.finish()
      }
    })
  }

  // Presses each in turn, by its label or its whole text, within the top dialog if one is open.
  async press(...labels) {
    for (const label of labels) {
      await this.run(label => {
        const scope = [...document.querySelectorAll("dialog[open]")].at(-1) ?? document
        const control = [...scope.querySelectorAll("button, summary, [role=tab]")]
          .find(it => (it.ariaLabel ?? it.textContent.trim()) == label)
        if (!control || control.disabled) throw new Error(`can't press ${label}`)
        control.click()
      }, label)
      await this.settle()
    }
  }
}
