// Plays the built site in Chromium, for what a page test can't do: set the browser's font size, or
// hold two mouse buttons. The page's clock moves only in `wait`, so every press is exact.
import { spawn } from "node:child_process"
import { once } from "node:events"
import { existsSync, mkdtempSync, readFileSync, rmSync } from "node:fs"
import { createServer } from "node:http"
import { tmpdir } from "node:os"
import { extname, join } from "node:path"
import { after } from "node:test"

const types = { ".html": "text/html", ".js": "text/javascript", ".svg": "image/svg+xml" }

const server = createServer((request, response) => {
  const path = new URL(request.url, "http://localhost").pathname
  const file = join(process.env.SITE, path === "/" ? "index.html" : path)
  if (!existsSync(file)) return response.writeHead(404).end()
  response.writeHead(200, { "content-type": types[extname(file)] ?? "text/plain" })
  response.end(readFileSync(file))
})
await once(server.listen(0, "127.0.0.1"), "listening")

const profile = mkdtempSync(join(tmpdir(), "hat-"))
const chromium = spawn(process.env.CHROME_PATH ?? "chromium", [
  "--headless", "--remote-debugging-pipe", `--user-data-dir=${profile}`, "--mute-audio",
  "--disable-smooth-scrolling",
  ...(process.env.STET_NO_BROWSER_SANDBOX === "1" ? ["--no-sandbox"] : []),
], { stdio: ["ignore", "ignore", "ignore", "pipe", "pipe"] })

const replies = new Map()
let lastId = 0, unread = ""

chromium.stdio[4].setEncoding("utf8").on("data", text => {
  const messages = (unread + text).split("\0")
  unread = messages.pop()
  for (const message of messages.map(JSON.parse)) replies.get(message.id)?.(message)
})

async function send(method, params = {}, sessionId) {
  const id = ++lastId
  chromium.stdio[3].write(JSON.stringify({ id, method, params, sessionId }) + "\0")
  const { result, error } = await new Promise(resolve => replies.set(id, resolve))
  replies.delete(id)
  if (error) throw new Error(`${method}: ${error.message}`)
  return result
}

after(async () => {
  server.close()
  send("Browser.close")
  await once(chromium, "exit")
  rmSync(profile, { recursive: true, force: true, maxRetries: 10 })
})

// This runs in the page, before its own script.
function stopClock() {
  const realFrame = requestAnimationFrame.bind(window)
  const waiting = new Map()
  let now = 0, lastFrame = 0
  performance.now = () => now
  Object.defineProperty(Event.prototype, "timeStamp", { get: () => now })
  window.requestAnimationFrame = callback => (waiting.set(++lastFrame, callback), lastFrame)
  window.cancelAnimationFrame = id => waiting.delete(id)
  window.settle = () => new Promise(resolve => realFrame(() => setTimeout(resolve)))
  window.passTime = async time => {
    for (const end = now + time; now < end;) {
      now = Math.min(now + 600, end)
      const callbacks = [...waiting.values()]
      waiting.clear()
      for (const callback of callbacks) callback(now)
      await scheduler.yield()
    }
  }
}

const buttonBits = { left: 1, right: 2, middle: 4 }

// These are the lengths of tuck that win a Single, from the first hat to the last.
const halfTurns = [500, 450, 410, 380, 350, 330, 310]

class Tab {
  buttons = 0

  constructor(fields) { Object.assign(this, fields) }

  send(method, params) { return send(method, params, this.sessionId) }
  close() { return send("Target.disposeBrowserContext", { browserContextId: this.context }) }

  // Calls a function in the page.
  async run(code, ...values) {
    const { result, exceptionDetails } = await this.send("Runtime.evaluate", {
      expression: `(${code})(...${JSON.stringify(values)})`,
      awaitPromise: true,
      returnByValue: true,
    })
    if (exceptionDetails) throw new Error(result.description)
    return result.value
  }

  settle() { return this.run(() => settle()) }
  wait(time) { return this.run(time => passTime(time), time) }
  texts(selector) {
    return this.run(it => [...document.querySelectorAll(it)].map(it => it.textContent), selector)
  }

  async load() {
    await this.send("Page.navigate", { url: `http://127.0.0.1:${server.address().port}/` })
    while ((await this.texts(".title")).length === 0) await new Promise(it => setTimeout(it, 20))
    await this.settle()
  }

  async resize(width, height) {
    await this.send("Emulation.setDeviceMetricsOverride",
      { width, height, deviceScaleFactor: 1, mobile: false })
    await this.settle()
  }

  async setFont(size) {
    await this.send("Page.setFontSizes", { fontSizes: { standard: size } })
    await this.settle()
  }

  key(type, key) {
    const [code, windowsVirtualKeyCode] = key === " " ? ["Space", 32] : ["Escape", 27]
    return this.send("Input.dispatchKeyEvent", { type, key, code, windowsVirtualKeyCode })
  }

  async press(key, time = 0) {
    await this.key("keyDown", key)
    await this.wait(time)
    await this.key("keyUp", key)
  }

  mouse(type, more) {
    const { at, buttons } = this
    return this.send("Input.dispatchMouseEvent", { type, ...at, buttons, ...more })
  }

  pointAt(x, y) {
    this.at = { x, y }
    const button = Object.keys(buttonBits).find(name => this.buttons & buttonBits[name]) ?? "none"
    return this.mouse("mouseMoved", { button })
  }

  // Presses a mouse button that's up, or lets go of one that's down.
  toggle(button) {
    this.buttons ^= buttonBits[button]
    const type = this.buttons & buttonBits[button] ? "mousePressed" : "mouseReleased"
    return this.mouse(type, { button, clickCount: 1 })
  }

  async click(x, y, time = 0) {
    await this.pointAt(x, y)
    await this.toggle("left")
    await this.wait(time)
    await this.toggle("left")
    await this.settle()
  }

  async wheel(x, y, deltaY) {
    await this.pointAt(x, y)
    await this.mouse("mouseWheel", { deltaX: 0, deltaY })
    for (let frame = 0; frame < 3; frame++) await this.settle()
  }

  touch(type, ...touchPoints) {
    return this.send("Input.dispatchTouchEvent", { type, touchPoints })
  }

  async tap(x, y, time = 0) {
    await this.touch("touchStart", { x, y })
    await this.wait(time)
    await this.touch("touchEnd")
    await this.settle()
  }

  // The finger rests before it lifts, so that nothing is flung.
  async swipeUp(x, y, distance) {
    await this.touch("touchStart", { x, y })
    for (const step of [1, 2, 3, 4]) {
      await this.touch("touchMove", { x, y: y - distance * step / 4 })
    }

    await new Promise(resolve => setTimeout(resolve, 100))
    await this.touch("touchEnd")
    await this.settle()
  }

  // The steps below begin on a beat. This one ends at the takeoff, and the others on a beat.
  async takeOff(hops) {
    for (let hop = 0; hop < hops; hop++) {
      await this.press(" ", 150)
      await this.wait(450)
    }

    await this.press(" ", 1200)
  }

  async leap(hops, tuck) {
    await this.takeOff(hops)
    await this.wait(200)
    await this.press(" ", tuck)
    await this.wait(3400 - tuck)
  }

  async winHats(count) {
    for (let round = 0; round < count; round++) await this.leap(round + 2, halfTurns[round])
  }
}

// Opens the title, on a first visit.
export async function openTab({ width, height, font = 16, hasTouch = false }) {
  const { browserContextId } = await send("Target.createBrowserContext")
  const { targetId } = await send("Target.createTarget", { url: "about:blank", browserContextId })
  const { sessionId } = await send("Target.attachToTarget", { targetId, flatten: true })
  const tab = new Tab({ sessionId, context: browserContextId, hasTouch })
  await send("Browser.setDownloadBehavior", { behavior: "deny", browserContextId })
  await tab.send("Page.enable")
  await tab.send("Page.addScriptToEvaluateOnNewDocument", { source: `(${stopClock})()` })
  await tab.send("Emulation.setFocusEmulationEnabled", { enabled: true })
  await tab.send("Emulation.setTouchEmulationEnabled", { enabled: hasTouch })
  await tab.send("Emulation.setScrollbarsHidden", { hidden: hasTouch })
  await tab.load()
  await tab.resize(width, height)
  await tab.setFont(font)
  return tab
}
