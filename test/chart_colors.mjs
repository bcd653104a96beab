#!/usr/bin/env node
// The page tests measure the chart's pieces. This checks the colors that the styles give them.
import assert from "node:assert/strict"
import { withSite } from "./support/browser.mjs"
import { evenOrder, openOrder } from "./support/orders.mjs"

// Names the color that's on top at each of these shares of the way along the last bar.
function colorsAlong(shares) {
  const pen = new OffscreenCanvas(1, 1).getContext("2d")
  const painted = color => {
    pen.fillStyle = color
    pen.fillRect(0, 0, 1, 1)
    return pen.getImageData(0, 0, 1, 1).data.join()
  }

  const probe = document.body.appendChild(document.createElement("i"))
  const names = new Map(["bad", "conceded", "workshop"].map(name => {
    probe.style = `color: var(--${name}); transition: none`
    return [painted(getComputedStyle(probe).color), name]
  }))
  probe.remove()

  const bar = document.querySelector(".bar.last .whole")
  bar.scrollIntoView({ block: "center", behavior: "instant" })
  const { x, y, width, height } = bar.getBoundingClientRect()
  return shares.map(share => document.elementFromPoint(x + width * share, y + height / 2))
    .map(piece => names.get(painted(getComputedStyle(piece).fill)))
}

await withSite(async start => {
  const browser = await start()

  // B1's worst case is 25.4 ±1 mm. The buyer drew ±0.508, and is asked for ±0.762.
  const order = evenOrder(["A", "B", "C"], 500)
  order.buyer[0].concession = { limits: { low: 24_638_000, high: 26_162_000 } }
  await openOrder(browser, order)
  const colors = () => browser.inPage(colorsAlong, [0.05, 0.2, 0.5, 0.8, 0.95])

  await browser.click("Show B1", "Granted")
  assert.deepEqual(await colors(), ["bad", "conceded", "workshop", "conceded", "bad"])
  await browser.click("Refused")
  assert.deepEqual(await colors(), ["bad", "bad", "workshop", "bad", "bad"])
})
