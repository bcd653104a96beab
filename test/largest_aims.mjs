#!/usr/bin/env node
// Adds up the aims on the sheets of tangled orders of the largest size, and times them.
import assert from "node:assert/strict"
import { withSite } from "./support/browser.mjs"
import { below } from "./support/lists.mjs"
import { openOrder, orderOf, pointNames } from "./support/orders.mjs"

// The first 49 dimensions run from each point to the next, and the rest cross them. Each has limits
// so many microns below and above what one piece measures, so they're off their middles but all met.
function tangle(place, spare, longest) {
  const places = Array.from({ length: 50 }, (_, at) => place(at))
  const workshop = Array.from({ length: 100 }, (_, at) => {
    const from = at < 49 ? at : below(49)
    const to = at < 49 ? at + 1 : Math.min(from + 1 + below(longest), 49)
    const size = places[to] - places[from]
    const limits = { low: (size - spare(at)) * 1000, high: (size + spare(at)) * 1000 }
    return [from + 1, to + 1, { nominal: size * 1000, limits }]
  })

  return orderOf(pointNames(50), workshop, [])
}

const orders = {
  "hundredths": tangle(at => at * 12_700, () => 10 * below(40), 49),
  "microns": tangle(at => at * 12_700 + below(10), at => at % 7 ? below(400) : below(3), 49),
  "every range different, and long": tangle(at => at * 120_000 + below(10), at => below(at * at * 10 + 2), 4),
}

await withSite(async start => {
  const browser = await start()
  for (const [name, order] of Object.entries(orders)) {
    await openOrder(browser, order)
    const began = performance.now()
    await browser.click("Sheet")
    const texts = await browser.texts(".aim")
    const seconds = (performance.now() - began) / 1000
    console.log(`${name}: ${seconds.toFixed(1)} s`)
    assert.ok(seconds < 5, name)

    const aims = texts.map(text => text.split(" ±").map(figure => Math.round(figure * 1000) * 1000))
    for (const [at, { span, drawn: { limits } }] of order.workshop.entries()) {
      const [size, eitherWay] = aims[at]
      assert.equal(size, aims.slice(span.from - 1, span.to - 1).reduce((sum, [it]) => sum + it, 0), name)
      assert.ok(limits.low <= size - eitherWay && size + eitherWay <= limits.high, name)
    }

    assert.equal(aims.every(([size]) => size % 10_000 === 0), name === "hundredths", name)
  }
})
