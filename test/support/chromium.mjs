// Opens the built site in Chromium, for what a page test can't set or measure.
import { spawn } from "node:child_process"
import { readFileSync } from "node:fs"
import { mkdtemp, rm } from "node:fs/promises"
import { createServer } from "node:http"
import { tmpdir } from "node:os"
import { extname, join } from "node:path"

const types = { ".html": "text/html", ".js": "text/javascript", ".css": "text/css", ".svg": "image/svg+xml" }

function serve(request, response) {
  const { pathname } = new URL(request.url, "http://site")
  const file = join(process.env.SITE, pathname === "/" ? "index.html" : pathname)
  try {
    const body = readFileSync(file)
    response.writeHead(200, { "content-type": types[extname(file)] ?? "text/plain" }).end(body)
  } catch {
    response.writeHead(404).end()
  }
}

// Chromium takes commands on one pipe and answers on another, with a zero byte after each message.
function connect(browser) {
  const waiting = new Map()
  let lastId = 0, unread = ""
  browser.stdio[4].setEncoding("utf8").on("data", data => {
    const messages = (unread + data).split("\0")
    unread = messages.pop()
    for (const message of messages.map(it => JSON.parse(it))) waiting.get(message.id)?.(message)
  })

  return async (method, params = {}, sessionId) => {
    const id = ++lastId
    browser.stdio[3].write(JSON.stringify({ id, method, params, sessionId }) + "\0")
    const { result, error } = await new Promise(resolve => waiting.set(id, resolve))
    if (error) throw new Error(`${method}: ${error.message}`)
    return result
  }
}

class Tab {
  constructor(send, address) { Object.assign(this, { send, address }) }

  // Calls a function in the page. It's sent as text, so it can use only its arguments. Those may
  // be functions too.
  async run(code, ...args) {
    const texts = args.map(it => typeof it === "function" ? String(it) : JSON.stringify(it ?? null))
    const { result, exceptionDetails } = await this.send("Runtime.evaluate", {
      expression: `(${code})(${texts.join(", ")})`,
      awaitPromise: true,
      returnByValue: true,
    })
    if (exceptionDetails) throw new Error(exceptionDetails.exception.description)
    return result.value
  }

  // Waits until the page has been drawn, and drawn again for whatever it has measured.
  settle() {
    return this.run(async () => {
      while (!document.querySelector("main")) await new Promise(requestAnimationFrame)
      for (let frame = 0; frame < 3; frame++) await new Promise(requestAnimationFrame)
    })
  }

  // Opens the page on this save, or on a new garden.
  async open(garden) {
    await this.send("Page.navigate", { url: `${this.address}/icon.svg` })
    await this.run(it => it ? localStorage.setItem("garden", JSON.stringify(it)) : localStorage.clear(), garden)
    await this.send("Page.navigate", { url: this.address })
    await this.settle()
  }

  saved() { return this.run(() => JSON.parse(localStorage.getItem("garden"))) }

  async resize(width, height = 800, deviceScaleFactor = 1) {
    await this.send("Emulation.setDeviceMetricsOverride", { width, height, deviceScaleFactor, mobile: false })
    await this.settle()
  }

  async click(...labels) {
    for (const label of labels) {
      await this.run(sought => {
        const controls = [...document.querySelectorAll("button, [role=tab]")]
        controls.find(it => (it.ariaLabel ?? it.textContent).trim() === sought).click()
      }, label)
      await this.settle()
    }
  }

  // Picks an option by its text, in whichever list has it.
  async pick(text) {
    await this.run(sought => {
      const option = [...document.querySelectorAll("option")].find(it => it.text === sought)
      option.selected = true
      option.parentElement.dispatchEvent(new Event("change", { bubbles: true }))
    }, text)
    await this.settle()
  }
}

// Notes what's wrong, if anything is, and has the script fail once it has tried the other cases.
export function expectNone(faults, where) {
  if (faults.length === 0) return
  console.error(`${where}: ${faults.join("; ")}`)
  process.exitCode = 1
}

export async function inChromium(test) {
  const server = createServer(serve)
  await new Promise(resolve => server.listen(0, "127.0.0.1", resolve))
  const profile = await mkdtemp(join(tmpdir(), "caterpillars-"))
  const flags = ["--headless", "--remote-debugging-pipe", "--force-prefers-reduced-motion", `--user-data-dir=${profile}`]
  if (process.env.STET_NO_BROWSER_SANDBOX) flags.push("--no-sandbox")
  const browser = spawn(process.env.CHROME_PATH ?? process.env.CHROME ?? "chromium", flags, {
    stdio: ["ignore", "ignore", "ignore", "pipe", "pipe"],
  })

  const ended = new Promise(resolve => browser.on("close", resolve))
  const timeLimit = setTimeout(() => browser.kill(), 240_000)
  const send = connect(browser)
  try {
    const run = async () => {
      const { targetId } = await send("Target.createTarget", { url: "about:blank" })
      const { sessionId } = await send("Target.attachToTarget", { targetId, flatten: true })
      const address = `http://127.0.0.1:${server.address().port}`
      await test(new Tab((method, params) => send(method, params, sessionId), address))
    }
    await Promise.race([run(), ended.then(() => { throw new Error("Chromium stopped, or ran out of time") })])
  } finally {
    clearTimeout(timeLimit)
    browser.kill()
    await ended
    server.close()

    // Its helpers may go on writing there for a moment.
    await rm(profile, { recursive: true, force: true, maxRetries: 10 })
  }
}
