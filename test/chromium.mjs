// Drives the built page in Chromium, for what a page test can't do: keep a page for Back, refuse
// the clipboard, and set the browser's font.
import { spawn } from "node:child_process"
import { once } from "node:events"
import { mkdtemp, readFile, rm } from "node:fs/promises"
import { createServer } from "node:http"
import { tmpdir } from "node:os"
import { extname, join } from "node:path"
import { setTimeout as sleep } from "node:timers/promises"

// What Ashby to Gupta hold in Newcomer 1, which a first visit gets.
export const firstSecret = [3, 10, 1, 11, 6, 7, 19]

const types = { ".html": "text/html", ".js": "text/javascript", ".css": "text/css" }

async function serve(request, response) {
  const { pathname } = new URL(request.url, "http://localhost")
  const file = join(process.env.SITE, pathname == "/" ? "index.html" : pathname)
  const body = await readFile(file).catch(() => null)
  response.writeHead(body ? 200 : 404, { "content-type": types[extname(file)] ?? "image/svg+xml" })
  response.end(body)
}

// Gives a function that sends one of the DevTools protocol's commands, and waits for its result.
function connect(browser) {
  const waiting = []
  let unread = ""
  browser.stdio[4].setEncoding("utf8").on("data", chunk => {
    const messages = (unread + chunk).split("\0")
    unread = messages.pop()
    for (const message of messages.map(text => JSON.parse(text))) waiting[message.id]?.(message)
  })

  return (method, params, sessionId) => new Promise((resolve, reject) => {
    const id = waiting.length
    waiting.push(({ result, error }) => error ? reject(Error(error.message)) : resolve(result))
    browser.stdio[3].write(JSON.stringify({ id, method, params, sessionId }) + "\0")
  })
}

class Tab {
  constructor(origin, send) { Object.assign(this, { origin, send }) }

  // Runs a function in the page. It can use nothing of the script's but its arguments.
  async run(code, ...args) {
    const { result, exceptionDetails } = await this.send("Runtime.evaluate", {
      expression: `(${code})(...${JSON.stringify(args)})`,
      awaitPromise: true,
      returnByValue: true,
      userGesture: true,
    })
    if (exceptionDetails) throw Error(result.description)
    return result.value
  }

  // Runs it until it gives something. It may fail meanwhile, as while a page is loading.
  async until(code, ...args) {
    for (const deadline = Date.now() + 60_000; Date.now() < deadline; await sleep(50)) {
      const result = await this.run(code, ...args).catch(() => false)
      if (result) return result
    }

    throw Error(`Gave up on ${code} with ${args}: ${await this.run(() => document.body.innerText)}`)
  }

  shows(words) { return this.until(words => document.body.innerText.includes(words), words) }

  async visit(address) {
    await this.run(() => { window.wasLeft = true })
    await this.send("Page.navigate", { url: this.origin + address })
    await this.shows("How to play")
  }

  // This waits for the very page that was left, and fails if the browser loads it afresh.
  async back() {
    await this.run(() => { setTimeout(() => history.back()) })
    await this.until(() => window.wasLeft)
  }

  async click(...labels) {
    for (const label of labels) {
      await this.until(label => {
        const button = [...document.querySelectorAll("button:enabled")]
          .find(button => (button.ariaLabel ?? button.textContent) == label)
        button?.click()
        return button && new Promise(drawn => requestAnimationFrame(() => drawn(true)))
      }, label)
    }
  }

  // Clicks councilors until just those with these initials are in support.
  async pick(initials) {
    await this.click(...await this.run(initials => [...document.querySelectorAll(".member")]
      .filter((member, seat) => initials.includes("ABCDEFG"[seat]) != (member.ariaPressed == "true"))
      .map(member => member.ariaLabel), initials))
  }

  async writeWeights(weights) {
    for (const [seat, votes] of weights.entries()) {
      await this.run(seat => document.getElementById(`votes-${seat}`).select(), seat)
      await this.send("Input.insertText", { text: `${votes}` })
    }
  }

  // Swears, puts the bill and opens the paper.
  async finish(weights, bought) {
    await this.writeWeights(weights)
    await this.click("Swear to these", "I so swear")
    await this.shows("Put the bill")
    await this.pick(bought)
    await this.click("Put the bill", "Read the Gazette")
  }
}

// Takes the steps in a new browser, from a first visit.
export async function withTab(steps) {
  const server = createServer(serve).listen(0, "127.0.0.1")
  await once(server, "listening")
  const profile = await mkdtemp(join(tmpdir(), "council-"))
  const flags = ["--headless", "--remote-debugging-pipe", `--user-data-dir=${profile}`]
  if (process.env.STET_NO_BROWSER_SANDBOX == "1") flags.push("--no-sandbox")
  const browser = spawn(process.env.CHROME_PATH ?? "chromium", flags, {
    stdio: ["ignore", "ignore", "ignore", "pipe", "pipe"],
  })
  const [send, exited] = [connect(browser), once(browser, "exit")]
  try {
    const { targetId } = await send("Target.createTarget", { url: "about:blank" })
    const { sessionId } = await send("Target.attachToTarget", { targetId, flatten: true })
    const origin = `http://127.0.0.1:${server.address().port}`
    const tab = new Tab(origin, (method, params) => send(method, params, sessionId))
    await tab.visit("/")
    await steps(tab)
  } finally {
    send("Browser.close")
    await exited
    server.close()
    await rm(profile, { recursive: true, force: true, maxRetries: 10 })
  }
}
