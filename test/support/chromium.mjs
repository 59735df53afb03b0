// Opens a built site in Chromium, for what test_tabs can't set: the browser's default font.
import { spawn } from "node:child_process"
import { once } from "node:events"
import { mkdtemp, readFile, rm } from "node:fs/promises"
import { createServer } from "node:http"
import { tmpdir } from "node:os"
import { extname, join } from "node:path"

const types = { ".html": "text/html", ".js": "text/javascript", ".svg": "image/svg+xml" }

// Chromium keeps its sandbox unless `stet test` is running its own without one.
const sandboxFlags = process.env.STET_NO_BROWSER_SANDBOX ? ["--no-sandbox"] : []

async function serve(site) {
  const server = createServer(async (request, response) => {
    const { pathname } = new URL(request.url, "http://127.0.0.1")
    const file = join(site, pathname === "/" ? "index.html" : pathname)
    const body = await readFile(file).catch(() => null)
    response.writeHead(body ? 200 : 404, { "content-type": types[extname(file)] ?? "text/plain" })
    response.end(body)
  })

  await once(server.listen(0, "127.0.0.1"), "listening")
  return server
}

// Returns a function that sends one command of the DevTools protocol, and gives its answer.
function connect(browser) {
  const waiting = new Map()
  let lastId = 0, unread = ""
  browser.stdio[4].setEncoding("utf8").on("data", chunk => {
    const messages = (unread + chunk).split("\0")
    unread = messages.pop()
    for (const message of messages.map(text => JSON.parse(text))) waiting.get(message.id)?.(message)
  })

  return (method, params = {}, sessionId) => new Promise((resolve, reject) => {
    waiting.set(++lastId, ({ result, error }) => error ? reject(new Error(error.message)) : resolve(result))
    browser.stdio[3].write(JSON.stringify({ id: lastId, method, params, sessionId }) + "\0")
  })
}

class Tab {
  constructor(send, address) { Object.assign(this, { send, address }) }

  // Calls a function in the page. It takes nothing with it but these arguments.
  async run(code, ...values) {
    const { result, exceptionDetails } = await this.send("Runtime.evaluate", {
      expression: `(${code})(...${JSON.stringify(values)})`,
      awaitPromise: true,
      returnByValue: true,
    })

    if (exceptionDetails) throw new Error(result.description)
    return result.value
  }

  async waitFor(selector) {
    while (!await this.run(wanted => !!document.querySelector(wanted), selector)) {
      await new Promise(resolve => setTimeout(resolve, 20))
    }
  }

  // Loads the page afresh, with just this in its storage. The seed settles which calls are dealt.
  async visit(saved, seed = 0) {
    const { identifier } = await this.send("Page.addScriptToEvaluateOnNewDocument", {
      source: `localStorage.clear()
        for (const [key, value] of Object.entries(${JSON.stringify(saved)})) {
          localStorage.setItem(key, JSON.stringify(value))
        }

        crypto.getRandomValues = bytes => {
          new DataView(bytes.fill(0).buffer).setUint32(bytes.byteOffset, ${seed}, true)
          return bytes
        }`,
    })

    this.font = undefined
    await this.send("Page.navigate", { url: "about:blank" })
    await this.send("Page.navigate", { url: this.address })
    await this.waitFor("main")
    await this.send("Page.removeScriptToEvaluateOnNewDocument", { identifier })
  }

  async resize(width, height, font) {
    if (font !== this.font) await this.send("Page.setFontSizes", { fontSizes: { standard: font } })
    this.font = font
    await this.send("Emulation.setDeviceMetricsOverride", { width, height, deviceScaleFactor: 1, mobile: false })
  }

  click(label) {
    return this.run(text => {
      [...document.querySelectorAll("button, label")].find(control => control.textContent.trim() === text).click()
    }, label)
  }

  async type(text) {
    for (const key of text) {
      await this.send("Input.dispatchKeyEvent", { type: "keyDown", key, text: key })
      await this.send("Input.dispatchKeyEvent", { type: "keyUp", key })
    }
  }
}

export async function withTab(site, use) {
  const server = await serve(site)
  const profile = await mkdtemp(join(tmpdir(), "chromium-"))
  const browser = spawn(
    process.env.CHROME_PATH ?? process.env.CHROME ?? "chromium",
    ["--headless", "--remote-debugging-pipe", `--user-data-dir=${profile}`, ...sandboxFlags],
    { stdio: ["ignore", "ignore", "ignore", "pipe", "pipe"], timeout: 600_000 },
  )

  const closed = once(browser, "close")
  const send = connect(browser)
  try {
    const { targetId } = await send("Target.createTarget", { url: "about:blank" })
    const { sessionId } = await send("Target.attachToTarget", { targetId, flatten: true })
    const tab = new Tab((method, params) => send(method, params, sessionId), `http://127.0.0.1:${server.address().port}/`)
    await tab.send("Page.enable")

    // The map then goes straight to where it settles.
    await tab.send("Emulation.setEmulatedMedia", { features: [{ name: "prefers-reduced-motion", value: "reduce" }] })
    await Promise.race([use(tab), closed.then(() => Promise.reject(new Error("Chromium stopped")))])
  } finally {
    send("Browser.close")
    await closed
    server.close()
    await rm(profile, { recursive: true, force: true, maxRetries: 5 })
  }
}
