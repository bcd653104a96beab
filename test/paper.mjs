#!/usr/bin/env node
// Checks what the page tests can't see of a printout: that the stamp, the limits and the results
// leave ink on the paper, even from a dark screen, and that the example's PDF has one page.
import assert from "node:assert/strict"
import { spawn } from "node:child_process"
import { once } from "node:events"
import { mkdtemp, readFile, rm } from "node:fs/promises"
import { createServer } from "node:http"
import { tmpdir } from "node:os"
import { extname, join } from "node:path"

const types = { ".html": "text/html", ".js": "text/javascript", ".css": "text/css" }
const server = createServer(async (request, response) => {
  const path = request.url === "/" ? "/index.html" : new URL(request.url, address).pathname
  const body = await readFile(join(process.env.SITE, path)).catch(() => null)
  response.writeHead(body ? 200 : 404, { "content-type": types[extname(path)] ?? "" }).end(body)
}).listen(0, "127.0.0.1")
await once(server, "listening")
const address = `http://127.0.0.1:${server.address().port}`

// Chromium's sandbox won't start as root, and it only loads this project's own page.
const profile = await mkdtemp(join(tmpdir(), "paper-"))
const chromium = spawn(
  process.env.CHROME_PATH ?? "chromium",
  ["--headless", "--no-sandbox", "--remote-debugging-pipe", `--user-data-dir=${profile}`],
  { stdio: ["ignore", "ignore", "ignore", "pipe", "pipe"], timeout: 120_000 },
)
const closed = once(chromium, "close")

// Commands and replies are JSON, and each ends in a zero byte.
const waiting = []
let unread = "", sessionId
chromium.stdio[4].setEncoding("utf8").on("data", chunk => {
  const messages = (unread + chunk).split("\0")
  unread = messages.pop()
  for (const reply of messages.map(text => JSON.parse(text))) waiting[reply.id]?.(reply)
})

async function send(method, params = {}) {
  const replied = new Promise(resolve => {
    const id = waiting.push(resolve) - 1
    chromium.stdio[3].write(JSON.stringify({ id, method, params, sessionId }) + "\0")
  })
  const reply = await Promise.race([replied, closed.then(() => ({ error: "Chromium closed" }))])
  assert.equal(reply.error ?? reply.result.exceptionDetails, undefined)
  return reply.result
}

async function inPage(run, ...values) {
  const expression = `(${run})(...${JSON.stringify(values)})`
  const reply = await send("Runtime.evaluate", { expression, awaitPromise: true, returnByValue: true })
  return reply.result.value
}

// Clicks each control as soon as it's there.
async function click(labels) {
  const drawn = () => new Promise(resolve => requestAnimationFrame(() => setTimeout(resolve)))
  for (const label of labels) {
    const find = () => [...document.querySelectorAll("button")]
      .find(button => (button.ariaLabel ?? button.textContent.trim()) === label)
    while (!find()) await drawn()
    find().click()
    await drawn()
  }
}

// Returns the text of each match whose letters are dark on a light ground in this picture.
async function legible(selector, png) {
  const bytes = Uint8Array.from(atob(png), character => character.charCodeAt(0))
  const picture = await createImageBitmap(new Blob([bytes]))
  const canvas = new OffscreenCanvas(picture.width, picture.height).getContext("2d")
  canvas.drawImage(picture, 0, 0)

  return [...document.querySelectorAll(selector)].filter(element => {
    const letters = document.createRange()
    letters.selectNodeContents(element)
    const box = letters.getBoundingClientRect()
    const { data } = canvas.getImageData(box.x, box.y, box.width || 1, box.height || 1)
    let dark = 0
    for (let at = 0; at < data.length; at += 4) dark += data[at] + data[at + 1] + data[at + 2] < 480
    const share = dark / (data.length / 4)
    return 0.08 < share && share < 0.6
  }).map(element => element.textContent)
}

async function checkPrintout(stamp, limits) {
  const features = [{ name: "prefers-color-scheme", value: "dark" }]
  await send("Emulation.setEmulatedMedia", { media: "print", features })
  await inPage(() => Promise.allSettled(document.getAnimations().map(it => it.finished)))
  const { data } = await send("Page.captureScreenshot")
  assert.deepEqual(await inPage(legible, ".stamp", data), [stamp])
  assert.equal((await inPage(legible, ".sheet .limit", data)).length, limits)
  assert.equal((await inPage(legible, ".sheet .result", data)).length, 5)

  for (const [paperWidth, paperHeight] of [[8.27, 11.69], [8.5, 11]]) {
    const pdf = await send("Page.printToPDF", { paperWidth, paperHeight })
    assert.equal(atob(pdf.data).match(/\/Type \/Page\b/g).length, 1)
  }

  await send("Emulation.setEmulatedMedia", { media: "screen", features })
}

try {
  const { targetId } = await send("Target.createTarget", { url: "about:blank" })
  sessionId = (await send("Target.attachToTarget", { targetId, flatten: true })).sessionId
  const paper = { width: 703, height: 965, deviceScaleFactor: 1, mobile: false }
  await send("Emulation.setDeviceMetricsOverride", paper)
  await send("Page.navigate", { url: address })

  await inPage(click, ["Sheet"])
  await checkPrintout("Draft, not agreed", 18)

  await inPage(click, [
    "Compare", "Show B4", "Tighten", "Show B5", "Add to the workshop",
    "Show B2", "Request a concession", "Save request", "Granted", "Go to the sheet",
  ])
  await checkPrintout("Agreed", 20)
} finally {
  chromium.kill()
  await closed
  server.close()
  await rm(profile, { recursive: true, force: true, maxRetries: 5 })
}
