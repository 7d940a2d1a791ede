// Drives the built page in a real Chromium, by DevTools, for what a page test can't do.
import { spawn, spawnSync } from "node:child_process"
import { once } from "node:events"
import { mkdtempSync, readFileSync } from "node:fs"
import { rm } from "node:fs/promises"
import { createServer } from "node:http"
import { tmpdir } from "node:os"
import { extname, join } from "node:path"
import { setTimeout as sleep } from "node:timers/promises"

const types = { ".html": "text/html", ".js": "text/javascript", ".css": "text/css" }

function serveSite(request, response) {
  const path = new URL(request.url, "http://site").pathname.replace(/\/$/, "/index.html")
  try {
    const body = readFileSync(join(process.env.SITE, path))
    response.writeHead(200, { "content-type": types[extname(path)] ?? "text/plain" }).end(body)
  } catch {
    response.writeHead(404).end()
  }
}

// Returns a function that sends a DevTools command, and waits for its answer.
function connect(browser) {
  const waiting = new Map()
  let lastId = 0, unread = ""
  browser.stdio[4].setEncoding("utf8").on("data", text => {
    const messages = (unread + text).split("\0")
    unread = messages.pop()
    for (const message of messages.map(JSON.parse)) waiting.get(message.id)?.(message)
  })

  return async (method, params = {}, sessionId) => {
    const id = ++lastId
    browser.stdio[3].write(JSON.stringify({ id, method, params, sessionId }) + "\0")
    const { result, error } = await new Promise(resolve => waiting.set(id, resolve))
    if (error) throw new Error(`${method}: ${error.message}`)
    return result
  }
}

// The notebook after so many trials on a Weekday.
function notebookAfter(trials) {
  const rows = Array.from({ length: trials }, (_, i) => (
    { number: trials - i, day: "weekday", tenths: 240, picked_up: [30, 2, 1, 1, 0, 1] }
  ))
  return JSON.stringify({ day: "weekday", fondness: trials, results: { rows } })
}

class Page {
  constructor(send) { this.send = send }

  // Calls a function in the page. Its arguments and its result go as JSON.
  async ask(question, ...args) {
    const expression = `(${question})(...${JSON.stringify(args)})`
    const { result, exceptionDetails } =
      await this.send("Runtime.evaluate", { expression, awaitPromise: true, returnByValue: true })
    if (exceptionDetails) throw new Error(exceptionDetails.exception.description)
    return result.value
  }

  async until(question, ...args) {
    for (const end = Date.now() + 90_000; Date.now() < end; await sleep(100)) {
      if (await this.ask(question, ...args)) return
    }
    throw new Error(`it never came true that ${question}`)
  }

  async load(url) {
    await this.send("Page.navigate", { url })
    await this.until(() => document.querySelector("#gaps") !== null)
  }

  text(selector) { return this.ask(it => document.querySelector(it)?.textContent, selector) }

  zoom() { return this.ask(() => visualViewport.scale) }

  // The middle of a button, on the screen.
  middleOf(label) {
    return this.ask(label => {
      const box = [...document.querySelectorAll("button")]
        .find(button => button.textContent === label).getBoundingClientRect()
      const { offsetLeft, offsetTop, scale } = visualViewport
      return [box.x + box.width / 2 - offsetLeft, box.y + box.height / 2 - offsetTop]
        .map(length => length * scale)
    }, label)
  }

  // `type` is Start, Move or End, and each finger is an [x, y] on the screen.
  async touch(type, ...fingers) {
    const zoom = await this.zoom()
    const touchPoints = fingers.map(([x, y], id) => ({ x: x / zoom, y: y / zoom, id }))
    await this.send("Input.dispatchTouchEvent", { type: `touch${type}`, touchPoints })
  }

  // Puts fingers down, slides each of them to its place in `to`, and lifts them.
  async slide(from, to, steps = 6) {
    await this.touch("Start", ...from)
    for (let step = 1; step <= steps; step++) {
      const along = (start, i) => start.map((at, axis) => at + (to[i][axis] - at) * step / steps)
      await this.touch("Move", ...from.map(along))
      await this.ask(() => new Promise(done => requestAnimationFrame(() => setTimeout(done))))
    }

    await this.touch("End")
    await sleep(400)
  }

  async tap(label) { await this.slide([await this.middleOf(label)], [], 0) }
}

// Opens the page on a notebook with so many trials, and gives it to `test`.
export async function withPage({ width, height, trials, isPhone = false, flags = [] }, test) {
  const program = [process.env.CHROME_PATH, process.env.CHROME, "chromium", "google-chrome"]
    .find(name => name && spawnSync(name, ["--version"]).status === 0)
  if (!program) throw new Error("this needs Chromium, on the PATH or at CHROME_PATH")

  const server = createServer(serveSite).listen(0, "127.0.0.1")
  await once(server, "listening")
  const profile = mkdtempSync(join(tmpdir(), "buses-"))

  // As for Stet's own page tests, whoever runs this decides whether Chromium has its sandbox.
  if (process.env.STET_NO_BROWSER_SANDBOX === "1") flags = [...flags, "--no-sandbox"]
  const browser = spawn(
    program,
    ["--headless", "--remote-debugging-pipe", `--user-data-dir=${profile}`, ...flags],
    { stdio: ["ignore", "ignore", "ignore", "pipe", "pipe"], timeout: 300_000 },
  )

  const [send, ended] = [connect(browser), once(browser, "exit")]
  const run = async () => {
    const { targetId } = await send("Target.createTarget", { url: "about:blank" })
    const { sessionId } = await send("Target.attachToTarget", { targetId, flatten: true })
    const page = new Page((method, params) => send(method, params, sessionId))
    const screen = { width, height, deviceScaleFactor: 1, mobile: isPhone }
    await page.send("Emulation.setDeviceMetricsOverride", screen)
    await page.send("Emulation.setTouchEmulationEnabled", { enabled: true, maxTouchPoints: 5 })
    const address = `http://127.0.0.1:${server.address().port}/`
    await page.load(address)
    await page.ask(text => localStorage.setItem("notebook", text), notebookAfter(trials))
    await page.load(address)
    await test(page, send)
  }

  try {
    await Promise.race([run(), ended.then(() => { throw new Error("Chromium ended early") })])
  } finally {
    send("Browser.close")
    await ended
    server.close()

    // Chromium's helpers may still be writing there for a moment.
    await rm(profile, { recursive: true, force: true, maxRetries: 10 })
  }
}
