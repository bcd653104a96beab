// Serves the built site, and drives Chromium for the scripts in test/.
import assert from "node:assert/strict"
import { spawn } from "node:child_process"
import { once } from "node:events"
import { mkdtemp, readFile, rm } from "node:fs/promises"
import { createServer } from "node:http"
import { tmpdir } from "node:os"
import { extname, join } from "node:path"

const types = { ".html": "text/html", ".js": "text/javascript", ".css": "text/css" }

// Gives `run` a function that starts Chromium on the site. Every start has the same profile.
export async function withSite(run) {
  const server = createServer(async (request, response) => {
    const path = request.url === "/" ? "/index.html" : new URL(request.url, address).pathname
    const body = await readFile(join(process.env.SITE, path)).catch(() => null)
    response.writeHead(body ? 200 : 404, { "content-type": types[extname(path)] ?? "" }).end(body)
  }).listen(0, "127.0.0.1")
  await once(server, "listening")
  const address = `http://127.0.0.1:${server.address().port}`
  const profile = await mkdtemp(join(tmpdir(), "tolerances-"))

  const browsers = []
  try {
    await run(async () => {
      const browser = start(profile)
      browsers.push(browser)
      await browser.open(address)
      return browser
    })
  } finally {
    for (const browser of browsers) await browser.kill()
    server.close()
    await rm(profile, { recursive: true, force: true, maxRetries: 5 })
  }
}

function start(profile) {
  // Chromium's sandbox won't start as root, and it only loads this project's own page.
  const chromium = spawn(
    process.env.CHROME_PATH ?? "chromium",
    ["--headless", "--no-sandbox", "--remote-debugging-pipe", `--user-data-dir=${profile}`],
    { stdio: ["ignore", "ignore", "ignore", "pipe", "pipe"], timeout: 120_000, detached: true },
  )
  const closed = once(chromium, "close")

  // Commands and replies are JSON, and each ends in a zero byte.
  const waiting = []
  let unread = "", sessionId
  chromium.stdio[4].setEncoding("utf8").on("data", chunk => {
    const messages = (unread + chunk).split("\0")
    unread = messages.pop()
    for (const reply of messages.map(text => JSON.parse(text))) waiting[reply.id]?.(reply)
  })

  async function send(method, params = {}) {
    const replied = new Promise(resolve => {
      const id = waiting.push(resolve) - 1
      chromium.stdio[3].write(JSON.stringify({ id, method, params, sessionId }) + "\0")
    })
    const reply = await Promise.race([replied, closed.then(() => ({ error: "Chromium closed" }))])
    assert.equal(reply.error ?? reply.result.exceptionDetails, undefined)
    return reply.result
  }

  async function open(url) {
    const { targetId } = await send("Target.createTarget", { url: "about:blank" })
    sessionId = (await send("Target.attachToTarget", { targetId, flatten: true })).sessionId
    await send("Page.navigate", { url })
  }

  async function inPage(run, ...values) {
    const expression = `(${run})(...${JSON.stringify(values)})`
    const reply = await send("Runtime.evaluate", { expression, awaitPromise: true, returnByValue: true })
    return reply.result.value
  }

  // Ends all of this browser's processes at once, so that none gets to tidy up.
  async function kill() {
    if (chromium.exitCode === null && chromium.signalCode === null) process.kill(-chromium.pid, "SIGKILL")
    await closed
  }

  return {
    send, open, inPage, kill,
    click: (...labels) => inPage(click, labels),
    texts: selector => inPage(texts, selector),
    showCopies: () => inPage(showCopies),
  }
}

// Clicks each control as soon as it's there.
async function click(labels) {
  const drawn = () => new Promise(resolve => requestAnimationFrame(() => setTimeout(resolve)))
  for (const label of labels) {
    const find = () => [...document.querySelectorAll("button")]
      .find(button => (button.ariaLabel ?? button.textContent.trim()) === label)
    while (!find()) await drawn()
    find().click()
    await drawn()
  }
}

function texts(selector) {
  return [...document.querySelectorAll(selector)].map(it => it.textContent)
}

// Whatever was copied last then shows in #copy as plain text, as it would in a message.
function showCopies() {
  navigator.clipboard.writeText = async text => {
    document.querySelector("#copy")?.remove()
    document.body.append(Object.assign(document.createElement("pre"), { id: "copy", textContent: text }))
  }
}
