#!/usr/bin/env node
// Within an Urdu name, a run of figures and Latin letters has to stay together, from left to right.
import assert from "node:assert/strict"
import { withSite } from "./support/browser.mjs"

// For each element that shows this run, says whether it's drawn in one piece and as it was typed.
function sightings(selector, run) {
  const wanted = run.replaceAll(" ", "")
  return [...document.querySelectorAll(selector)].flatMap(element => {
    const letters = [...element.childNodes].filter(node => node.nodeType === Node.TEXT_NODE)
      .flatMap(node => [...node.data.matchAll(/[^\s\p{Cf}]/gu)].map(found => {
        const range = document.createRange()
        range.setStart(node, found.index)
        range.setEnd(node, found.index + 1)
        const box = range.getBoundingClientRect()
        return { letter: found[0], x: box.x + box.width / 2, y: box.y, height: box.height }
      })).filter(it => it.height > 0)
    const at = letters.map(it => it.letter).join("").indexOf(wanted)
    if (at < 0) return []

    // The run may wrap, so each letter is compared with the next one that's on its line.
    const own = letters.slice(at, at + wanted.length)
    const isBeside = (a, b) => Math.abs(a.y - b.y) < a.height / 2
    const isWhole = own.slice(1).every((next, at) => !isBeside(own[at], next) ||
      own[at].x < next.x && !letters.some(it => isBeside(it, next) && own[at].x < it.x && it.x < next.x))
    return [{ text: element.textContent, isWhole }]
  })
}

// Whatever is copied then shows as plain text, as it would in a message.
function showCopies() {
  navigator.clipboard.writeText = async text => {
    document.querySelector("pre")?.remove()
    document.body.append(Object.assign(document.createElement("pre"), { textContent: text }))
  }
}

function instrumentField(typed) {
  const field = [...document.querySelectorAll("label")].find(it => it.textContent === "Instrument").control
  if (typed) {
    field.value = typed
    for (const kind of ["input", "change"]) field.dispatchEvent(new Event(kind, { bubbles: true }))
  }

  return field.value
}

await withSite(async start => {
  const browser = await start()
  await browser.send("Emulation.setDeviceMetricsOverride", { width: 1400, height: 900, deviceScaleFactor: 1, mobile: false })
  await browser.click("Request a concession", "Save request")
  await browser.inPage(showCopies)

  for (const size of ["5½ in", "5 1/2 in"]) {
    const name = `کیلی فورسپس ${size}`
    await browser.click("Drawings")
    await browser.inPage(instrumentField, name)
    for (const [steps, media, selector] of [
      [["Compare", "Copy the request"], "screen", "pre"],
      [[], "screen", ".top-bar h1"],
      [["Sheet"], "screen", ".sheet h2"],
      [[], "print", ".running-foot small"],
      [["Orders"], "screen", ".description b"],
    ]) {
      await browser.click(...steps)
      await browser.send("Emulation.setEmulatedMedia", { media })
      const seen = await browser.inPage(sightings, selector, size)
      assert.deepEqual(seen.map(it => it.isWhole), [true], `${selector} tears "${size}"`)
    }

    await browser.click("Close", "Drawings")
    assert.equal(await browser.inPage(instrumentField), name)
  }
})
