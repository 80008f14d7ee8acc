// Drives the built page in Chromium, for the scripts here, which need what a page test can't set up.
import { spawn } from "node:child_process"
import { once } from "node:events"
import fs from "node:fs"
import http from "node:http"
import os from "node:os"
import path from "node:path"
import { setTimeout as sleep } from "node:timers/promises"

// README.md's limit.
export function mustFit(width, height, font) {
  return font === 16 && Math.min(width, height) >= 320 && Math.max(width, height) >= 568
}

// Runs `steps` on a tab of a new browser, and fails if the page reports an error.
export async function withTab(steps) {
  const server = await serveSite()
  const folder = fs.mkdtempSync(path.join(os.tmpdir(), "gecko-"))
  const flags = [
    "--headless",
    "--remote-debugging-pipe",
    "--disable-gpu-process-crash-limit",
    `--user-data-dir=${folder}`,
  ]

  // Chromium has no sandbox for root. It's shown nothing but this site.
  if (process.getuid?.() === 0) flags.push("--no-sandbox")
  const browser = spawn(process.env.CHROME_PATH ?? process.env.CHROME ?? "chromium", flags, {
    stdio: ["ignore", "ignore", "ignore", "pipe", "pipe"],
    timeout: 540_000,
  })
  const exited = once(browser, "exit")
  const tab = new Tab(browser, `http://127.0.0.1:${server.address().port}`, folder)
  try {
    await tab.attach()
    await steps(tab)
    if (tab.errors.length > 0) throw new Error(`the page reported ${tab.errors}`)
  } finally {
    tab.send("Browser.close")
    await exited
    server.close()
    fs.rmSync(folder, { recursive: true, maxRetries: 10 })
  }
}

async function serveSite() {
  const server = http.createServer((request, response) => {
    const { pathname } = new URL(request.url, "http://127.0.0.1")
    const file = path.join(process.env.SITE, pathname === "/" ? "index.html" : pathname)
    if (!fs.existsSync(file)) return response.writeHead(404).end()
    const types = { ".js": "text/javascript", ".css": "text/css", ".html": "text/html" }
    response.setHeader("Content-Type", types[path.extname(file)] ?? "application/octet-stream")
    response.end(fs.readFileSync(file))
  })
  await once(server.listen(0, "127.0.0.1"), "listening")
  return server
}

// This runs in the page, which then gets a frame only from `play`, four to a second. So a game goes
// the same way on any machine.
function holdFrames() {
  let waiting = new Map(), lastId = 0, now = 0
  const nextFrame = window.requestAnimationFrame.bind(window)
  window.settle = () => new Promise(resolve => nextFrame(() => nextFrame(resolve)))
  window.requestAnimationFrame = callback => (waiting.set(++lastId, callback), lastId)
  window.cancelAnimationFrame = id => waiting.delete(id)
  window.play = async frames => {
    for (let i = 0; i < frames; i++) {
      const due = waiting
      waiting = new Map()
      now += 250
      for (const callback of due.values()) callback(now)
      await new Promise(resolve => setTimeout(resolve))
    }
  }

  window.button = name => [...document.querySelectorAll("button")]
    .find(button => (button.ariaLabel ?? button.innerText.trim()) === name)
}

class Tab {
  errors = []
  // The files that the page has handed to the browser, in base64.
  downloads = []
  #replies = new Map()
  #lastId = 0

  constructor(browser, origin, folder) {
    Object.assign(this, { browser, origin, folder })
    let unread = ""
    browser.stdio[4].setEncoding("utf8").on("data", text => {
      const messages = (unread + text).split("\0")
      unread = messages.pop()
      for (const message of messages) this.#hear(JSON.parse(message))
    })
  }

  #hear({ id, result, error, method, params }) {
    if (id) {
      this.#replies.get(id)({ result, error })
    } else if (method === "Runtime.exceptionThrown" || params.type === "error") {
      this.errors.push(JSON.stringify(params))
    } else if (method === "Page.javascriptDialogOpening") {
      this.send("Page.handleJavaScriptDialog", { accept: true })
    } else if (method === "Browser.downloadProgress" && params.state === "completed") {
      this.downloads.push(fs.readFileSync(path.join(this.folder, params.guid), "base64"))
    }
  }

  // Sends a command of the DevTools protocol.
  async send(method, params = {}) {
    const id = ++this.#lastId
    const sessionId = /^(Browser|Target)\./.test(method) ? undefined : this.sessionId
    this.browser.stdio[3].write(JSON.stringify({ id, method, params, sessionId }) + "\0")
    const { result, error } = await new Promise(resolve => this.#replies.set(id, resolve))
    if (error) throw new Error(`${method}: ${error.message}`)
    return result
  }

  async attach() {
    const { targetId } = await this.send("Target.createTarget", { url: "about:blank" })
    const { sessionId } = await this.send("Target.attachToTarget", { targetId, flatten: true })
    this.sessionId = sessionId
    await this.send("Page.enable")
    await this.send("Runtime.enable")
    await this.send("Page.addScriptToEvaluateOnNewDocument", { source: `(${holdFrames})()` })
    await this.send("Browser.setDownloadBehavior", {
      behavior: "allowAndName",
      downloadPath: this.folder,
      eventsEnabled: true,
    })
  }

  // Calls a function in the page.
  async run(code, ...values) {
    const { result, exceptionDetails } = await this.send("Runtime.evaluate", {
      expression: `(${code})(...${JSON.stringify(values)})`,
      awaitPromise: true,
      returnByValue: true,
    })
    if (exceptionDetails) throw new Error(exceptionDetails.exception.description)
    return result.value
  }

  async until(what, isSo) {
    for (const end = Date.now() + 30_000; !(await isSo()); await sleep(50)) {
      if (Date.now() > end) throw new Error(`it never came about that ${what}`)
    }
  }

  play(frames) { return this.run(frames => play(frames), frames) }
  shows(text) { return this.run(text => document.body?.innerText.includes(text), text) }
  async screenshot() { return (await this.send("Page.captureScreenshot")).data }

  async click(name) {
    await this.run(name => button(name).click(), name)
    await this.run(() => settle())
  }

  async dismissNotices() {
    await this.run(() => { for (const cross of document.querySelectorAll(".toast button")) cross.click() })
    await this.until("the notices have gone", () => this.run(() => !document.querySelector(".toast")))
  }

  // `font` is the browser's own font size.
  async resize(width, height, font = 16) {
    await this.send("Page.setFontSizes", { fontSizes: { standard: font } })
    const device = { width, height, deviceScaleFactor: 1, mobile: false }
    await this.send("Emulation.setDeviceMetricsOverride", device)
    await this.run(() => settle())
  }

  setTouchScreen(enabled) { return this.send("Emulation.setTouchEmulationEnabled", { enabled }) }

  async open(tank, width, height) {
    await this.send("Page.navigate", { url: `${this.origin}/?tank=${tank}` })
    await this.until("the title shows", () => this.shows("Wake her up"))
    await this.resize(width, height)
    await this.play(2)
  }

  // It ends with the first tiles still in the tank, about to fly to the strip.
  async leadToAllFive() {
    await this.click("Wake her up")
    for (let found = 0; found < 5; found++) {
      await this.click("Let her lead")
      await this.run(async () => {
        while (button("Let her lead")?.ariaPressed === "true") await play(1)
      })
      await this.play(8)
    }
  }
}
