#!/usr/bin/env node
// Opens the built site in a high-contrast theme. A page test can't ask for forced colors, so this
// drives Chromium itself.
import assert from "node:assert/strict"
import { spawn } from "node:child_process"
import { once } from "node:events"
import { mkdtempSync, readFileSync, rmSync } from "node:fs"
import { createServer } from "node:http"
import { tmpdir } from "node:os"
import { join } from "node:path"
import { setTimeout as sleep } from "node:timers/promises"

const server = createServer((request, response) => {
  const path = new URL(request.url, origin).pathname
  try {
    const body = readFileSync(join(process.env.SITE, path === "/" ? "index.html" : path))
    response.setHeader("content-type", path === "/" ? "text/html" : "text/javascript").end(body)
  } catch {
    response.writeHead(404).end()
  }
}).listen(0, "127.0.0.1")
await once(server, "listening")
const origin = `http://127.0.0.1:${server.address().port}`

// Only whoever runs the tests can turn Chromium's sandbox off, by the setting that stet itself reads.
const isSandboxed = process.env.STET_NO_BROWSER_SANDBOX !== "1"
const profile = mkdtempSync(join(tmpdir(), "three-jugs-"))
const flags = ["--headless", "--remote-debugging-pipe", `--user-data-dir=${profile}`]
if (!isSandboxed) flags.push("--no-sandbox")
const chromium = spawn(process.env.CHROME_PATH ?? process.env.CHROME ?? "chromium", flags, {
  stdio: ["ignore", "ignore", "pipe", "pipe", "pipe"],
  timeout: 120_000,
})
const closed = new Promise(resolve => chromium.on("close", (code, signal) => resolve({ code, signal })))

// If Chromium stops, its pipes break too, and these say why.
let complaints = ""
chromium.stderr.setEncoding("utf8").on("data", text => (complaints += text))
for (const source of [chromium, chromium.stdio[3], chromium.stdio[4]]) {
  source.on("error", error => (complaints += `${error.message}\n`))
}

const waiting = new Map()
let unread = ""
chromium.stdio[4].setEncoding("utf8").on("data", text => {
  const messages = (unread + text).split("\0")
  unread = messages.pop()
  for (const message of messages.map(JSON.parse)) waiting.get(message.id)?.(message)
})

let sessionId
async function send(method, params = {}) {
  const id = waiting.size + 1
  chromium.stdio[3].write(JSON.stringify({ id, method, params, sessionId }) + "\0")
  const reply = await Promise.race([new Promise(resolve => waiting.set(id, resolve)), closed])
  assert(reply.result, `${method} failed: ${JSON.stringify(reply)}`)
  return reply.result
}

function failToStart() {
  const advice = "Its sandbox is on, which root can't have. If that's the cause, run this as another " +
    "user, or set STET_NO_BROWSER_SANDBOX=1 (see `stet help test all`)."
  throw new Error(`Chromium didn't start.\n${complaints}${isSandboxed ? advice : ""}`)
}

// Calls a function in the page.
async function run(work, ...values) {
  const expression = `(${work})(...${JSON.stringify(values)})`
  const reply = await send("Runtime.evaluate", { expression, returnByValue: true })
  assert.equal(reply.exceptionDetails, undefined)
  return reply.result.value
}

async function until(condition, ...values) {
  while (!(await run(condition, ...values))) await sleep(50)
}

async function setTheme(forced, scheme) {
  const features = [
    { name: "forced-colors", value: forced },
    { name: "prefers-color-scheme", value: scheme },
  ]
  await send("Emulation.setEmulatedMedia", { features })
}

async function openPlate(plate) {
  await run(plate => document.querySelectorAll("nav button")[plate].click(), plate)
  await until(plate => document.querySelectorAll("nav button")[plate].ariaCurrent, plate)
}

// The colors that each match is painted with.
function colorsOf(selector) {
  return run(selector => [...document.querySelectorAll(selector)].map(element => {
    const { color, backgroundColor, fill, stroke, stopColor } = getComputedStyle(element)
    return { color, backgroundColor, fill, stroke, stopColor }
  }), selector)
}

try {
  await send("Browser.getVersion").catch(failToStart)
  const { targetId } = await send("Target.createTarget", { url: "about:blank" })
  sessionId = (await send("Target.attachToTarget", { targetId, flatten: true })).sessionId
  const size = { width: 1280, height: 800, deviceScaleFactor: 1, mobile: false }
  await send("Emulation.setDeviceMetricsOverride", size)
  await send("Page.navigate", { url: `${origin}/?house=42` })
  await until(() => document.querySelector("nav [aria-current]") !== null)

  // Plate 4's lengths are pale, and need the picture's dark ground.
  await openPlate(4)
  for (const scheme of ["light", "dark"]) {
    await setTheme("active", scheme)
    assert.equal((await colorsOf(".stage"))[0].backgroundColor, "rgb(31, 30, 28)", scheme)
    assert.equal((await colorsOf(".length")).length, 71)
  }

  // On every plate, each part of the picture keeps its colors, and the words around it don't.
  const [picture, words] = [".stage, .frame, .frame *", ".caption > *, main > header button"]
  for (let plate = 0; plate <= 13; plate++) {
    await setTheme("none", "light")
    await openPlate(plate)
    const usual = await colorsOf(picture)
    for (const [scheme, ink] of [["light", "rgb(0, 0, 0)"], ["dark", "rgb(255, 255, 255)"]]) {
      await setTheme("active", scheme)
      const forced = await colorsOf(picture)
      assert.equal(forced.length, usual.length)
      forced.forEach((colors, i) => assert.deepEqual(colors, usual[i], `plate ${plate}, ${scheme}`))
      for (const { color } of await colorsOf(words)) assert.equal(color, ink)
    }
  }
} finally {
  sessionId = undefined
  await send("Browser.close").catch(() => chromium.kill())
  await closed
  server.close()
  rmSync(profile, { recursive: true, force: true, maxRetries: 10 })
}
