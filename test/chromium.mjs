// Drives the built site in Chromium, for what a page test doesn't show as a player's browser does.
import { spawn } from "node:child_process"
import { mkdtempSync, readFileSync, rmSync } from "node:fs"
import { createServer } from "node:http"
import { tmpdir } from "node:os"
import { extname, join } from "node:path"
import { setTimeout as sleep } from "node:timers/promises"
import { isDeepStrictEqual } from "node:util"

const types = { ".html": "text/html", ".js": "text/javascript", ".svg": "image/svg+xml" }

const server = createServer((request, response) => {
  const path = new URL(request.url, "http://site").pathname.replace(/\/$/, "/index.html")
  try {
    const body = readFileSync(join(process.env.SITE, path))
    response.writeHead(200, { "content-type": types[extname(path)] ?? "text/plain" }).end(body)
  } catch {
    response.writeHead(404).end()
  }
})

await new Promise(resolve => server.listen(0, "127.0.0.1", resolve))
const origin = `http://127.0.0.1:${server.address().port}`

const profile = mkdtempSync(join(tmpdir(), "calcite-"))
const flags = ["--headless", "--remote-debugging-pipe", `--user-data-dir=${profile}`]
if (process.getuid() === 0) flags.push("--no-sandbox") // Chromium has none for root.
const chromium = spawn(process.env.CHROME_PATH ?? "chromium", flags, {
  stdio: ["ignore", "ignore", "ignore", "pipe", "pipe"],
})

// Each message of the DevTools protocol ends with a zero byte.
const awaited = new Map()
let lastId = 0
let unread = ""
chromium.stdio[4].setEncoding("utf8").on("data", text => {
  const messages = (unread + text).split("\0")
  unread = messages.pop()
  for (const message of messages.map(JSON.parse)) awaited.get(message.id)?.(message)
})

async function send(method, params = {}, sessionId) {
  const id = ++lastId
  chromium.stdio[3].write(JSON.stringify({ id, method, params, sessionId }) + "\0")
  const { error, result } = await new Promise(resolve => awaited.set(id, resolve))
  awaited.delete(id)
  if (error) throw new Error(`${method}: ${error.message}`)
  return result
}

// Waits until `read` gives what's expected. It may fail meanwhile, as a page comes or goes.
export async function becomes(read, expected) {
  for (const deadline = Date.now() + 20_000; ; await sleep(20)) {
    const found = await read().catch(error => error.message)
    if (isDeepStrictEqual(found, expected)) return
    if (Date.now() > deadline) {
      throw new Error(`expected ${JSON.stringify(expected)}, but found ${JSON.stringify(found)}`)
    }
  }
}

class Tab {
  constructor(session) { this.session = session }

  send(method, params) { return send(method, params, this.session) }

  resize(width, height, mobile = false) {
    return this.send("Emulation.setDeviceMetricsOverride", { width, height, mobile, deviceScaleFactor: 1 })
  }

  // Calls a function in the page.
  async run(work, ...values) {
    const expression = `(${work})(...${JSON.stringify(values)})`
    const reply = await this.send("Runtime.evaluate", { expression, returnByValue: true, awaitPromise: true })
    if (reply.exceptionDetails) throw new Error(reply.exceptionDetails.exception.description)
    return reply.result.value
  }

  texts(selector) {
    return this.run(selector => [...document.querySelectorAll(selector)].map(each => each.textContent), selector)
  }

  waitFor(selector) { return becomes(async () => (await this.texts(selector)).length > 0, true) }

  settle() { return this.run(() => new Promise(done => requestAnimationFrame(() => setTimeout(done)))) }

  // Loads a new page, as the address bar does.
  async visit(address, awaitedSelector = "#board") {
    await this.send("Page.navigate", { url: origin + address, transitionType: "typed" })
    await this.waitFor(awaitedSelector)
  }

  // Back is -1, and Forward is 1.
  async go(steps, awaitedSelector = "#board") {
    const { currentIndex, entries } = await this.send("Page.getNavigationHistory")
    const entry = entries[currentIndex + steps]
    await this.send("Page.navigateToHistoryEntry", { entryId: entry.id })
    await becomes(() => this.run(() => navigation.currentEntry.index), currentIndex + steps - 1)
    await this.waitFor(awaitedSelector)
  }

  // Drags through these points of the window. A press can be given a time, in seconds since 1970.
  async slide(points, timestamp) {
    const mouse = (type, [x, y]) =>
      this.send("Input.dispatchMouseEvent", { type, x, y, button: "left", clickCount: 1, timestamp })
    await mouse("mousePressed", points[0])
    for (const point of points.slice(1)) await mouse("mouseMoved", point)
    await mouse("mouseReleased", points.at(-1))
    await this.settle()
  }

  // Scrolls a control into view, and gives its middle.
  reach(label) {
    return this.run(label => {
      const control = [...document.querySelectorAll("a, button")].find(each => each.textContent.startsWith(label))
      control.scrollIntoView({ block: "nearest" })
      const box = control.getBoundingClientRect()
      return [Math.round(box.x + box.width / 2), Math.round(box.y + box.height / 2)]
    }, label)
  }

  async click(label) { await this.slide([await this.reach(label)]) }

  // Where these dots of the board are in the window.
  pointsOf(dots) {
    return this.run(dots => dots.map(([x, y]) => {
      const point = new DOMPoint(x * 40, y * 40).matrixTransform(document.querySelector("#board").getScreenCTM())
      return [point.x, point.y]
    }), dots)
  }

  async draw(...corners) { await this.slide(await this.pointsOf(corners)) }

  async tap([x, y], timestamp) {
    await this.send("Input.dispatchTouchEvent", { type: "touchStart", touchPoints: [{ x, y }], timestamp })
    await sleep(80)
    await this.send("Input.dispatchTouchEvent", { type: "touchEnd", touchPoints: [], timestamp })
    await this.settle()
  }

  async press(key) {
    for (const type of ["keyDown", "keyUp"]) {
      await this.send("Input.dispatchKeyEvent", { type, key, text: key === "Enter" ? "\r" : key })
    }

    await this.settle()
  }

  // Gives the dots of the answer that they show.
  async takeAllHints() {
    while (!(await this.texts("button:disabled")).includes("Hint")) await this.press("h")
    const path = await this.run(() => document.querySelector(".lead").getAttribute("d"))
    return path.slice(1).split("L").map(place => place.split(" ").map(length => length / 40))
  }
}

// Gives a function that draws a whole number below its argument, the same ones on every run.
export function seeded(seed) {
  return limit => (seed = (seed * 48271) % 2147483647) % limit
}

// Runs a test in a new window that has nothing saved.
async function runTest(title, test) {
  const { browserContextId } = await send("Target.createBrowserContext")
  const { targetId } = await send("Target.createTarget", { url: "about:blank", browserContextId })
  const tab = new Tab((await send("Target.attachToTarget", { targetId, flatten: true })).sessionId)
  await tab.send("Emulation.setFocusEmulationEnabled", { enabled: true })
  await tab.resize(1280, 800)
  try {
    await test(tab)
    console.log(`ok: ${title}`)
  } catch (error) {
    console.log(`FAILED: ${title}\n    ${error.message}`)
    process.exitCode = 1
  }

  await send("Target.disposeBrowserContext", { browserContextId })
}

// Runs them three at a time, and then exits.
export async function runTests(tests) {
  const waiting = Object.entries(tests)
  const work = async () => { while (waiting.length > 0) await runTest(...waiting.pop()) }
  await Promise.all([work(), work(), work()])

  send("Browser.close")
  await new Promise(resolve => chromium.on("close", resolve))
  rmSync(profile, { recursive: true, force: true, maxRetries: 5 })
  process.exit()
}
