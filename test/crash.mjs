#!/usr/bin/env node
// Kills the browser soon after some changes, and checks that it opens again on the same sheet.
import assert from "node:assert/strict"
import { setTimeout as sleep } from "node:timers/promises"
import { withSite } from "./support/browser.mjs"

async function readSheet(browser) {
  await browser.click("Sheet")
  return browser.inPage(() => document.querySelector(".sheet").innerText)
}

await withSite(async start => {
  let browser = await start()

  async function survivesCrash(...labels) {
    const before = await readSheet(browser)
    await browser.click("Compare", ...labels)
    const changed = await readSheet(browser)
    assert.notEqual(changed, before)

    // Left to itself, Chromium waits five seconds or more before it writes to the disk.
    await sleep(3000)
    await browser.kill()

    // What a crash took comes back a moment after the page opens.
    browser = await start()
    const deadline = Date.now() + 10_000
    while (await readSheet(browser) !== changed && Date.now() < deadline) await sleep(100)
    assert.equal(await readSheet(browser), changed, `lost: ${labels.join(", ")}`)
  }

  await survivesCrash("Request a concession", "Save request", "Granted")
  await survivesCrash("Show B5", "Add to the workshop", "Show B4", "Tighten", "Undo")
  await survivesCrash("Orders", "New order")
})
