// Drives the built site in Chromium, as a phone. Unlike a page test's, its page coasts after a
// flick, and stays zoomed after a pinch.
import { spawn } from "node:child_process"
import { once } from "node:events"
import { mkdtempSync, readFileSync, rmSync } from "node:fs"
import { createServer } from "node:http"
import { tmpdir } from "node:os"
import { extname, join } from "node:path"
import { setTimeout as sleep } from "node:timers/promises"

// One of each thing that a finger can tap or drag.
export const parts = [
  "#bare .hand .sleeve",
  "#lever .hand .sleeve",
  "#lever .pivot .brass",
  "#lever [name=pivot]",
  "#lever [name=pull]",
  "#pulleys .knot",
  "#pulleys .wheel:nth-of-type(3) .brass",
  "#gears [data-teeth='36'] .teeth",
  "#gears [data-teeth='40'] .teeth",
  "#chain [name=friction-gears]",
]

export const shifted = (at, x, y = 0) => ({ x: at.x + x, y: at.y + y })

const types = { ".html": "text/html", ".js": "text/javascript", ".css": "text/css" }

function serveSite(request, response) {
  const path = request.url === "/" ? "/index.html" : request.url
  try {
    const body = readFileSync(join(process.env.SITE, path))
    response.writeHead(200, { "content-type": types[extname(path)] ?? "text/plain" }).end(body)
  } catch {
    response.writeHead(404).end()
  }
}

// Returns a function that makes a call in the DevTools protocol.
function connect(chromium) {
  const waiting = new Map()
  let unread = ""
  chromium.stdio[4].setEncoding("utf8").on("data", chunk => {
    const messages = (unread + chunk).split("\0")
    unread = messages.pop()
    for (const reply of messages.map(text => JSON.parse(text))) waiting.get(reply.id)?.(reply)
  })

  return (method, params, sessionId) => new Promise((resolve, reject) => {
    const id = waiting.size + 1
    waiting.set(id, ({ error, result }) => error ? reject(Error(error.message)) : resolve(result))
    chromium.stdio[3].write(JSON.stringify({ id, method, params, sessionId }) + "\0")
  })
}

class Phone {
  constructor(send) { this.send = send }

  // Runs a function in the page.
  async run(code, ...values) {
    const expression = `(${code})(...${JSON.stringify(values)})`
    const { result, exceptionDetails } =
      await this.send("Runtime.evaluate", { expression, returnByValue: true, awaitPromise: true })
    if (exceptionDetails) throw Error(exceptionDetails.exception.description)
    return result.value
  }

  // Waits until the page has been still for some frames.
  settle() {
    return this.run(async () => {
      for (let still = 0; still < 6;) {
        const top = visualViewport.pageTop
        await new Promise(requestAnimationFrame)
        still = visualViewport.pageTop === top ? still + 1 : 0
      }
    })
  }

  // Sets the figure's sliders and menus, each by its name.
  async set(figure, values) {
    for (const [name, value] of Object.entries(values)) {
      await this.run((selector, value) => {
        const control = document.querySelector(selector)
        control.value = value
        for (const type of ["input", "change"]) {
          control.dispatchEvent(new Event(type, { bubbles: true }))
        }
      }, `#${figure} [name=${name}]`, value)
    }
  }

  // The opening figure is left without a guess, so that taking its hand shows too.
  async liftPianos(percent) {
    await this.set("chain", { crank: 10, strands: 8, pivot: 39 })
    for (const figure of ["lever", "pulleys", "gears", "chain"]) {
      await this.run(id => document.querySelector(`#${id} .guesses button`).click(), figure)
      await this.set(figure, { pull: percent })
    }
  }

  // All that the page says, with its controls' values and the gear that's picked.
  screen() {
    return this.run(() => [
      ...document.querySelector("main").innerText.split("\n"),
      ...[...document.querySelectorAll("input, select")].map(one => `${one.name}=${one.value}`),
      ...[...document.querySelectorAll(".picked")].map(gear => `picked ${gear.textContent}`),
    ])
  }

  middleOf(selector) {
    return this.run(selector => {
      const box = document.querySelector(selector).getBoundingClientRect()
      return { x: box.x + box.width / 2, y: box.y + box.height / 2 }
    }, selector)
  }

  // Scrolls until the element's middle is this far down the screen, and returns where that is.
  async bring(selector, y) {
    const top = (await this.middleOf(selector)).y - y
    await this.run(top => scrollBy({ top, behavior: "instant" }), top)
    await this.settle()
    return this.middleOf(selector)
  }

  // `type` is touchStart, touchMove or touchEnd, and `fingers` are all that are down afterward.
  touch(type, fingers = [], timestamp) {
    const touchPoints = fingers.map((at, id) => ({ ...at, id }))
    return this.send("Input.dispatchTouchEvent", { type, touchPoints, timestamp })
  }

  // Moves each finger from its start to its end.
  async slide(starts, ends) {
    for (let step = 1; step <= 4; step++) {
      await this.touch("touchMove", starts.map((start, finger) => ({
        x: start.x + (ends[finger].x - start.x) * step / 4,
        y: start.y + (ends[finger].y - start.y) * step / 4,
      })))
    }
  }

  // Lifts every finger, zooms back out, and returns how far the page was zoomed.
  async letGo() {
    await this.touch("touchEnd")
    await this.settle()
    const scale = await this.run(() => visualViewport.scale)
    await this.send("Emulation.setPageScaleFactor", { pageScaleFactor: 1 })
    return scale
  }

  async tap(selector) {
    await this.touch("touchStart", [await this.bring(selector, 370)])
    await this.touch("touchEnd")
    await this.settle()
  }
}

// `steps` is given a function that opens a fresh page, 375 pixels wide.
export async function onPhone(steps) {
  const server = createServer(serveSite).listen(0, "127.0.0.1")
  await once(server, "listening")
  const profile = mkdtempSync(join(tmpdir(), "phone-"))
  const flags = ["--headless", "--remote-debugging-pipe", `--user-data-dir=${profile}`]

  // Chromium's sandbox won't start for root.
  if (process.getuid() === 0) flags.push("--no-sandbox")
  const chromium = spawn(process.env.CHROME_PATH ?? "chromium", flags, {
    stdio: ["ignore", "ignore", "ignore", "pipe", "pipe"],
    timeout: 300_000,
  })
  const exit = once(chromium, "exit")
  const call = connect(chromium)

  let lastTab
  async function open() {
    const { targetId } = await call("Target.createTarget", { url: "about:blank" })
    if (lastTab) await call("Target.closeTarget", { targetId: lastTab })
    lastTab = targetId
    const { sessionId } = await call("Target.attachToTarget", { targetId, flatten: true })
    const phone = new Phone((method, params) => call(method, params, sessionId))
    await phone.send("Emulation.setDeviceMetricsOverride", {
      width: 375, height: 740, deviceScaleFactor: 1, mobile: true,
    })
    await phone.send("Emulation.setTouchEmulationEnabled", { enabled: true, maxTouchPoints: 5 })
    await phone.send("Page.navigate", { url: `http://127.0.0.1:${server.address().port}/` })
    while (!await phone.run(() => document.querySelector("#ending") !== null)) await sleep(20)
    return phone
  }

  try {
    await Promise.race([steps(open), exit.then(() => { throw Error("Chromium stopped early") })])
  } finally {
    call("Browser.close")
    await exit
    server.close()
    rmSync(profile, { recursive: true, force: true, maxRetries: 5 })
  }
}
