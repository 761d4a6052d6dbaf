#!/usr/bin/env node
// Opens the built site in a high-contrast theme. A page test can't ask for forced colors, so this
// drives Chromium itself.
import assert from "node:assert/strict"
import { spawn } from "node:child_process"
import { once } from "node:events"
import { mkdtempSync, readFileSync, rmSync } from "node:fs"
import { createServer } from "node:http"
import { tmpdir } from "node:os"
import { join } from "node:path"
import { setTimeout as sleep } from "node:timers/promises"

const server = createServer((request, response) => {
  const path = new URL(request.url, origin).pathname
  try {
    const body = readFileSync(join(process.env.SITE, path === "/" ? "index.html" : path))
    response.setHeader("content-type", path === "/" ? "text/html" : "text/javascript").end(body)
  } catch {
    response.writeHead(404).end()
  }
}).listen(0, "127.0.0.1")
await once(server, "listening")
const origin = `http://127.0.0.1:${server.address().port}`

// Chromium's own sandbox won't start as root, and it only opens this site.
const profile = mkdtempSync(join(tmpdir(), "three-jugs-"))
const flags = ["--headless", "--no-sandbox", "--remote-debugging-pipe", `--user-data-dir=${profile}`]
const chromium = spawn(process.env.CHROME_PATH ?? process.env.CHROME ?? "chromium", flags, {
  stdio: ["ignore", "ignore", "ignore", "pipe", "pipe"],
  timeout: 120_000,
})
const closed = once(chromium, "exit")

const waiting = new Map()
let unread = ""
chromium.stdio[4].setEncoding("utf8").on("data", text => {
  const messages = (unread + text).split("\0")
  unread = messages.pop()
  for (const message of messages.map(JSON.parse)) waiting.get(message.id)?.(message)
})

let sessionId
async function send(method, params = {}) {
  const id = waiting.size + 1
  chromium.stdio[3].write(JSON.stringify({ id, method, params, sessionId }) + "\0")
  const reply = await Promise.race([new Promise(resolve => waiting.set(id, resolve)), closed])
  assert(reply.result, `${method} failed: ${JSON.stringify(reply)}`)
  return reply.result
}

// Calls a function in the page.
async function run(work, ...values) {
  const expression = `(${work})(...${JSON.stringify(values)})`
  const reply = await send("Runtime.evaluate", { expression, returnByValue: true })
  assert.equal(reply.exceptionDetails, undefined)
  return reply.result.value
}

async function until(condition, ...values) {
  while (!(await run(condition, ...values))) await sleep(50)
}

async function setTheme(forced, scheme) {
  const features = [
    { name: "forced-colors", value: forced },
    { name: "prefers-color-scheme", value: scheme },
  ]
  await send("Emulation.setEmulatedMedia", { features })
}

async function openPlate(plate) {
  await run(plate => document.querySelectorAll("nav button")[plate].click(), plate)
  await until(plate => document.querySelectorAll("nav button")[plate].ariaCurrent, plate)
}

// The colors that each match is painted with.
function colorsOf(selector) {
  return run(selector => [...document.querySelectorAll(selector)].map(element => {
    const { color, backgroundColor, fill, stroke, stopColor } = getComputedStyle(element)
    return { color, backgroundColor, fill, stroke, stopColor }
  }), selector)
}

try {
  const { targetId } = await send("Target.createTarget", { url: "about:blank" })
  sessionId = (await send("Target.attachToTarget", { targetId, flatten: true })).sessionId
  const size = { width: 1280, height: 800, deviceScaleFactor: 1, mobile: false }
  await send("Emulation.setDeviceMetricsOverride", size)
  await send("Page.navigate", { url: `${origin}/?house=42` })
  await until(() => document.querySelector("nav [aria-current]") !== null)

  // Plate 4's lengths are pale, and need the picture's dark ground.
  await openPlate(4)
  for (const scheme of ["light", "dark"]) {
    await setTheme("active", scheme)
    assert.equal((await colorsOf(".stage"))[0].backgroundColor, "rgb(31, 30, 28)", scheme)
    assert.equal((await colorsOf(".length")).length, 71)
  }

  // On every plate, each part of the picture keeps its colors, and the words around it don't.
  const [picture, words] = [".stage, .frame, .frame *", ".caption > *, main > header button"]
  for (let plate = 0; plate <= 13; plate++) {
    await setTheme("none", "light")
    await openPlate(plate)
    const usual = await colorsOf(picture)
    for (const [scheme, ink] of [["light", "rgb(0, 0, 0)"], ["dark", "rgb(255, 255, 255)"]]) {
      await setTheme("active", scheme)
      const forced = await colorsOf(picture)
      assert.equal(forced.length, usual.length)
      forced.forEach((colors, i) => assert.deepEqual(colors, usual[i], `plate ${plate}, ${scheme}`))
      for (const { color } of await colorsOf(words)) assert.equal(color, ink)
    }
  }
} finally {
  sessionId = undefined
  await send("Browser.close").catch(() => chromium.kill())
  await closed
  server.close()
  rmSync(profile, { recursive: true, force: true, maxRetries: 10 })
}
