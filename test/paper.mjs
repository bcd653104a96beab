#!/usr/bin/env node
// Checks what the page tests can't see of a printout: that the stamp, the aims, the limits and the
// results leave ink on the paper, even from a dark screen, and that the example's PDF has one page.
import assert from "node:assert/strict"
import { withSite } from "./support/browser.mjs"
import { a4, print, usLetter } from "./support/pdf.mjs"

// Returns the text of each match whose letters are dark on a light ground in this picture.
async function legible(selector, png) {
  const bytes = Uint8Array.from(atob(png), character => character.charCodeAt(0))
  const picture = await createImageBitmap(new Blob([bytes]))
  const canvas = new OffscreenCanvas(picture.width, picture.height).getContext("2d")
  canvas.drawImage(picture, 0, 0)

  return [...document.querySelectorAll(selector)].filter(element => {
    const letters = document.createRange()
    letters.selectNodeContents(element)
    const box = letters.getBoundingClientRect()
    const { data } = canvas.getImageData(box.x, box.y, box.width || 1, box.height || 1)
    let dark = 0
    for (let at = 0; at < data.length; at += 4) dark += data[at] + data[at + 1] + data[at + 2] < 480
    const share = dark / (data.length / 4)
    return 0.08 < share && share < 0.6
  }).map(element => element.textContent)
}

async function checkPrintout(browser, stamp, aims, limits) {
  const { send, inPage } = browser
  const features = [{ name: "prefers-color-scheme", value: "dark" }]
  await send("Emulation.setEmulatedMedia", { media: "print", features })
  await inPage(() => Promise.allSettled(document.getAnimations().map(it => it.finished)))
  const { data } = await send("Page.captureScreenshot")
  assert.deepEqual(await inPage(legible, ".stamp", data), [stamp])
  assert.equal((await inPage(legible, ".sheet .aim", data)).length, aims)
  assert.equal((await inPage(legible, ".sheet .limit", data)).length, limits)
  assert.equal((await inPage(legible, ".sheet .result", data)).length, 5)

  for (const paper of [a4, usLetter]) {
    assert.equal(atob(await print(browser, paper)).match(/\/Type \/Page\b/g).length, 1)
  }

  await send("Emulation.setEmulatedMedia", { media: "screen", features })
}

await withSite(async start => {
  const browser = await start()
  const paper = { width: 703, height: 965, deviceScaleFactor: 1, mobile: false }
  await browser.send("Emulation.setDeviceMetricsOverride", paper)

  await browser.click("Sheet")
  await checkPrintout(browser, "Draft, not agreed", 4, 18)

  // The plan lists five changes, which makes a longer sheet than settling it by hand does.
  await browser.click("Compare", "Plan the whole order", "Accept the plan", "Sheet")
  await checkPrintout(browser, "Agreed", 5, 20)

  await browser.click(
    "Undo", "Compare", "Show B4", "Tighten", "Show B5", "Add to the workshop",
    "Show B2", "Request a concession", "Save request", "Granted", "Go to the sheet",
  )
  await checkPrintout(browser, "Agreed", 5, 20)
})
