// Drives the built site in a Chromium of its own, for what a page test can't do to a browser.
import { spawn } from "node:child_process"
import { existsSync, mkdtempSync, readFileSync, rmSync } from "node:fs"
import { createServer } from "node:http"
import { tmpdir } from "node:os"
import { extname, join } from "node:path"
import { setTimeout as sleep } from "node:timers/promises"

const types = { ".html": "text/html", ".js": "text/javascript", ".css": "text/css" }

// Any address that isn't one of the site's files is a bare page.
async function serve() {
  const server = createServer((request, response) => {
    const { pathname } = new URL(request.url, "http://localhost")
    const file = join(process.env.SITE, pathname == "/" ? "index.html" : pathname)
    response.setHeader("content-type", types[extname(file)] ?? "text/html")
    response.end(existsSync(file) ? readFileSync(file) : "<h1>Another site</h1>")
  })
  await new Promise(done => server.listen(0, "127.0.0.1", done))
  return server
}

// Returns a function that sends a DevTools command, and gives its answer.
function connect(chromium) {
  const waiting = new Map()
  let sent = 0, unread = ""
  chromium.stdio[4].setEncoding("utf8").on("data", text => {
    const messages = (unread + text).split("\0")
    unread = messages.pop()
    for (const message of messages.map(it => JSON.parse(it))) waiting.get(message.id)?.(message)
  })

  return async (method, params = {}, sessionId) => {
    const id = ++sent
    chromium.stdio[3].write(JSON.stringify({ id, method, params, sessionId }) + "\0")
    const { result, error } = await new Promise(done => waiting.set(id, done))
    if (error) throw new Error(`${method}: ${error.message}`)
    return result
  }
}

class Tab {
  constructor(send, port) {
    this.send = send
    this.game = `http://127.0.0.1:${port}/`
    this.anotherSite = `http://localhost:${port}/elsewhere`
  }

  // Runs a function in the page.
  async run(code, ...values) {
    const expression = `(${code})(...${JSON.stringify(values)})`
    const answer = await this.send("Runtime.evaluate", { expression, returnByValue: true, awaitPromise: true })
    if (answer.exceptionDetails) throw new Error(answer.exceptionDetails.exception.description)
    return answer.result.value
  }

  // Waits until `read` gives what's wanted. It may fail meanwhile, as when a page is loading.
  async expect(read, wanted) {
    let found
    for (const end = Date.now() + 60_000; Date.now() < end; await sleep(50)) {
      found = await read().catch(error => error.message)
      if (found === wanted) return
    }
    throw new Error(`expected "${wanted}", but found "${found}"`)
  }

  // The whole text of what a selector matches, with " | " between matches.
  text(selector) {
    return this.run(it => [...document.querySelectorAll(it)].map(found => found.textContent).join(" | "), selector)
  }

  shows(selector, wanted) { return this.expect(() => this.text(selector), wanted) }

  async visit(url) {
    await this.send("Page.navigate", { url })
    await this.expect(() => this.run(() => document.querySelector("h1") && location.href), url)
  }

  // Goes this many pages Forward, or Back if it's negative.
  async go(steps) {
    const { currentIndex, entries } = await this.send("Page.getNavigationHistory")
    const { id, url } = entries[currentIndex + steps]
    await this.send("Page.navigateToHistoryEntry", { entryId: id })
    await this.expect(() => this.run(() => document.querySelector("h1") && location.href), url)
  }

  async click(label) {
    const press = label => {
      const button = [...document.querySelectorAll("button:enabled")].find(it => it.textContent.startsWith(label))
      button?.click()
      return button ? label : "no such button"
    }
    await this.expect(() => this.run(press, label), label)
  }

  async loseCustomer() {
    for (const label of ["Make up in silver", "Let fly", "Call back"]) await this.click(label)
  }
}

// Opens the game in a fresh browser for these steps. The browser ends when its pipe does.
export async function inChromium(flags, steps) {
  const server = await serve()
  const profile = mkdtempSync(join(tmpdir(), "chromium-"))
  const chromium = spawn(
    process.env.CHROME ?? process.env.CHROME_PATH ?? "chromium",
    ["--headless", "--no-sandbox", "--remote-debugging-pipe", `--user-data-dir=${profile}`, ...flags],
    { stdio: ["ignore", "ignore", "ignore", "pipe", "pipe"], timeout: 300_000 },
  )
  const exited = new Promise(done => chromium.on("exit", done))
  server.unref()
  const browser = connect(chromium)
  try {
    const { targetId } = await browser("Target.createTarget", { url: "about:blank" })
    const { sessionId } = await browser("Target.attachToTarget", { targetId, flatten: true })
    const tab = new Tab((method, params) => browser(method, params, sessionId), server.address().port)
    await tab.send("Emulation.setDeviceMetricsOverride", { width: 726, height: 620, deviceScaleFactor: 1, mobile: false })
    await tab.visit(tab.game)
    await steps(tab, browser)
  } finally {
    browser("Browser.close")
    await exited
    rmSync(profile, { recursive: true, force: true, maxRetries: 5 })
  }
}
