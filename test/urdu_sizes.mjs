#!/usr/bin/env node
// Within an Urdu name, a run of figures and Latin letters has to stay together, from left to right.
import assert from "node:assert/strict"
import { withSite } from "./support/browser.mjs"
import { evenOrder, openOrder } from "./support/orders.mjs"

// For each element that shows this run, says whether it's drawn in one piece and as it was typed.
function sightings(selector, run) {
  const wanted = run.replaceAll(" ", "")
  return [...document.querySelectorAll(selector)].flatMap(element => {
    const letters = [...element.childNodes].filter(node => node.nodeType === Node.TEXT_NODE)
      .flatMap(node => [...node.data.matchAll(/[^\s\p{Cf}]/gu)].map(found => {
        const range = document.createRange()
        range.setStart(node, found.index)
        range.setEnd(node, found.index + 1)
        const box = range.getBoundingClientRect()
        return { letter: found[0], x: box.x + box.width / 2, y: box.y, height: box.height }
      })).filter(it => it.height > 0)
    const at = letters.map(it => it.letter).join("").indexOf(wanted)
    if (at < 0) return []

    // The run may wrap, so each letter is compared with the next one that's on its line.
    const own = letters.slice(at, at + wanted.length)
    const isBeside = (a, b) => Math.abs(a.y - b.y) < a.height / 2
    const isWhole = own.slice(1).every((next, at) => !isBeside(own[at], next) ||
      own[at].x < next.x && !letters.some(it => isBeside(it, next) && own[at].x < it.x && it.x < next.x))
    return [{ text: element.textContent, isWhole }]
  })
}

// A list's choices have no boxes to measure, so their text is shown again.
function showChoices() {
  const text = [...document.querySelectorAll("option")].map(it => it.textContent).join("\n")
  document.querySelector("#choices")?.remove()
  document.body.append(Object.assign(document.createElement("pre"), { id: "choices", textContent: text }))
}

function instrumentField(typed) {
  const field = [...document.querySelectorAll("label")].find(it => it.textContent === "Instrument").control
  if (typed) {
    field.value = typed
    for (const kind of ["input", "change"]) field.dispatchEvent(new Event(kind, { bubbles: true }))
  }

  return field.value
}

async function checkExample(browser) {
  await browser.click("Request a concession", "Save request")
  for (const size of ["5½ in", "5 1/2 in"]) {
    const name = `کیلی فورسپس ${size}`
    await browser.click("Drawings")
    await browser.inPage(instrumentField, name)
    for (const [steps, media, selector] of [
      [["Compare", "Copy the request"], "screen", "#copy"],
      [[], "screen", ".top-bar h1"],
      [["Sheet"], "screen", ".sheet h2"],
      [[], "print", ".running-foot small"],
      [["Orders"], "screen", ".description b"],
    ]) {
      await browser.click(...steps)
      await browser.send("Emulation.setEmulatedMedia", { media })
      const seen = await browser.inPage(sightings, selector, size)
      assert.deepEqual(seen.map(it => it.isWhole), [true], `${selector} tears "${size}"`)
    }

    await browser.click("Close", "Drawings")
    assert.equal(await browser.inPage(instrumentField), name)
  }
}

// Gives every name a run of its own, and looks for each one in all that's on every screen.
async function checkEveryName(browser, nameWith, runs) {
  const [instrument, reference, buyer, workshop, note, ...points] = runs.map(nameWith)
  const order = { ...evenOrder(points, 400), details: { instrument, reference, buyer, workshop } }
  order.buyer[0].concession = { limits: { low: 24_384_000, high: 26_416_000 }, reference: note }

  const torn = new Set(), seen = new Set()
  async function look(...steps) {
    for (const step of steps) {
      await browser.click(step)
      await browser.inPage(showChoices)
      for (const media of step === "Sheet" ? ["print", "screen"] : ["screen"]) {
        await browser.send("Emulation.setEmulatedMedia", { media })
        for (const run of runs) {
          for (const { text, isWhole } of await browser.inPage(sightings, "body *", run)) {
            seen.add(run)
            if (!isWhole) torn.add(text)
          }
        }
      }
    }
  }

  await openOrder(browser, order)
  await look(
    "Tighten W1", "Cancel", "Plan the whole order", "Close", "Change limits", "Cancel", "Copy all requests",
    "Granted", "Sheet", "Drawings", `Remove ${points[1]}`, "Orders", "Delete this order", "Cancel", "Close",
  )

  // The warning of a disorder names two points.
  order.workshop[1].span.from = 1
  order.workshop[1].drawn = { nominal: 5_000_000, limits: { low: 4_900_000, high: 5_100_000 } }
  await openOrder(browser, order)
  await look("Sheet")
  assert.match((await browser.texts(".open-items"))[0], /is listed before/)

  assert.deepEqual([...torn], [])
  assert.equal(seen.size, runs.length)
}

await withSite(async start => {
  const browser = await start()
  await browser.send("Emulation.setDeviceMetricsOverride", { width: 1400, height: 900, deviceScaleFactor: 1, mobile: false })
  await browser.click("Compare")
  await browser.showCopies()
  await checkExample(browser)

  // These are short enough for the diagram to have them whole. Two have Urdu and Arabic figures.
  const runs = ["6¼ in", "7 3/8", "1042-7", "±0.75", "#3 (B)", "۵ ۱/۲", "٦ ٣/٤", "⅝″ × 9"]
  for (const nameWith of [
    run => `نوک ${run}`,
    run => `نوک ${run} جوڑ`,
    run => `${run} نوک`,
    run => `A نوک، ${run}`,
    run => `نوک (${run})`,
  ]) {
    await checkEveryName(browser, nameWith, runs)
    runs.push(...runs.splice(0, 3))
  }
})
