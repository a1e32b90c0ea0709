// Opens the built page in Chromium, for the scripts that need what a page test can't do. They talk
// to it through its debugging protocol. To run one alone, after `stet build`:
//
//     SITE=site/tmp/site test/keyboards.mjs
import { spawn } from "node:child_process"
import { once } from "node:events"
import fs from "node:fs"
import http from "node:http"
import os from "node:os"
import path from "node:path"
import { setTimeout as sleep } from "node:timers/promises"

const contentTypes = { ".html": "text/html", ".js": "text/javascript", ".svg": "image/svg+xml" }

const site = http.createServer((request, response) => {
  const { pathname } = new URL(request.url, "http://site")
  const file = path.join(process.env.SITE, pathname === "/" ? "index.html" : pathname)
  if (!fs.existsSync(file)) return response.writeHead(404).end()
  response.writeHead(200, { "content-type": contentTypes[path.extname(file)] ?? "text/plain" })
  response.end(fs.readFileSync(file))
})

await once(site.listen(0, "127.0.0.1").unref(), "listening")

// Starts a browser that lasts as long as the test does.
export function launch(test, { flags = [], preferences = {} } = {}) {
  const profile = fs.mkdtempSync(path.join(os.tmpdir(), "bean-"))
  fs.mkdirSync(path.join(profile, "Default"))
  fs.writeFileSync(path.join(profile, "Default", "Preferences"), JSON.stringify(preferences))

  const sandbox = process.env.STET_NO_BROWSER_SANDBOX ? ["--no-sandbox"] : []
  const child = spawn(
    process.env.CHROME_PATH ?? "chromium",
    ["--headless", "--remote-debugging-pipe", `--user-data-dir=${profile}`, ...sandbox, ...flags],
    { stdio: ["ignore", "ignore", "ignore", "pipe", "pipe"] },
  )

  const waiting = new Map()
  let unread = "", lastId = 0
  child.stdio[4].setEncoding("utf8").on("data", text => {
    const messages = (unread + text).split("\0")
    unread = messages.pop()
    for (const message of messages.map(JSON.parse)) waiting.get(message.id)?.(message)
  })

  async function send(method, params = {}, sessionId) {
    const id = ++lastId
    child.stdio[3].write(JSON.stringify({ id, method, params, sessionId }) + "\0")
    const { result, error } = await new Promise(resolve => waiting.set(id, resolve))
    if (error) throw new Error(`${method}: ${error.message}`)
    return result
  }

  test.after(async () => {
    send("Browser.close")
    await once(child, "exit")
    fs.rmSync(profile, { recursive: true, force: true, maxRetries: 10 })
  })

  return { send, open: options => openTab(send, options) }
}

// This runs in the page. It has the same cakes poured in every run, and holds the game still until
// a test lets time pass.
function setUpPage() {
  let state = 1
  crypto.getRandomValues = numbers => {
    const bytes = new Uint8Array(numbers.buffer, numbers.byteOffset, numbers.byteLength)
    bytes.set(bytes.map(() => state = state * 48271 % 2147483647))
    return numbers
  }

  const nextFrame = requestAnimationFrame.bind(window)
  let now = 0
  window.requestAnimationFrame = callback => nextFrame(() => callback(now))
  window.pass = async milliseconds => {
    const end = now + milliseconds
    do {
      now = Math.min(now + 250, end)
      await new Promise(resolve => nextFrame(() => setTimeout(resolve)))
    } while (now < end)
  }

  // The next frame comes this much later than the last, with none between.
  window.stall = milliseconds => {
    now += milliseconds
    return pass(0)
  }

  window.button = name => [...document.querySelectorAll("button")].find(button => {
    return (button.ariaLabel ?? button.innerText).trim().startsWith(name)
  })
}

// `spy` is run in the page before the game is.
async function openTab(sendToBrowser, { width = 900, height = 420, spy = () => {} } = {}) {
  const { targetId } = await sendToBrowser("Target.createTarget", { url: "about:blank" })
  const { sessionId } = await sendToBrowser("Target.attachToTarget", { targetId, flatten: true })
  const send = (method, params) => sendToBrowser(method, params, sessionId)

  const tab = {
    send,

    // Calls a function in the page.
    async run(code, ...values) {
      const expression = `(${code})(...${JSON.stringify(values)})`
      const { result, exceptionDetails } =
        await send("Runtime.evaluate", { expression, awaitPromise: true, returnByValue: true })
      if (exceptionDetails) throw new Error(`${code}: ${result.description}`)
      return result.value
    },

    async until(code, ...values) {
      const deadline = Date.now() + 120_000
      while (!await tab.run(code, ...values)) {
        if (Date.now() > deadline) throw new Error(`this never came true: ${code}`)
        await sleep(20)
      }
    },

    pass: milliseconds => tab.run(time => pass(time), milliseconds),
    text: selector => tab.run(it => document.querySelector(it)?.innerText, selector),

    // Presses a button by the keyboard, since the page would drop a quick second click.
    async press(name) {
      await tab.until(it => button(it) !== undefined, name)
      await tab.run(it => button(it).focus(), name)
      await tab.type("Enter", "Enter", { text: "\r" })
    },

    // Presses or releases a mouse button in the middle of the cake.
    async mouseOnCake(type, button = "left") {
      const middle = await tab.run(() => {
        const box = document.querySelector("canvas").getBoundingClientRect()
        return { x: box.x + box.width / 2, y: box.y + box.height / 2 }
      })

      await send("Input.dispatchMouseEvent", { type, button, ...middle })
    },

    // Presses the bean into the crust, after which the rest of the baking goes by quickly.
    async hurryThrough() {
      await send("Input.dispatchKeyEvent", { type: "keyDown", key: "a", code: "KeyA" })
      await tab.until(() => pass(250).then(() => button("Serve the cake") !== undefined))
      await send("Input.dispatchKeyEvent", { type: "keyUp", key: "a", code: "KeyA" })
    },

    async type(key, code, more = {}) {
      await send("Input.dispatchKeyEvent", { type: "keyDown", key, code, ...more })
      await send("Input.dispatchKeyEvent", { type: "keyUp", key, code })
    },
  }

  await send("Page.enable")
  await send("Emulation.setDeviceMetricsOverride", { width, height, deviceScaleFactor: 1, mobile: false })
  await send("Page.addScriptToEvaluateOnNewDocument", { source: `(${setUpPage})(); (${spy})()` })
  await send("Page.navigate", { url: `http://127.0.0.1:${site.address().port}/` })
  await tab.until(() => document.querySelector("canvas[data-seed]") !== null)
  await tab.pass(500)
  return tab
}
