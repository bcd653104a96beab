#!/usr/bin/env node
// Takes the largest order through each screen and a proposal, and tries a far larger file.
import assert from "node:assert/strict"
import { withSite } from "./support/browser.mjs"
import { callout, chooseFile, evenOrder, halfInch, openOrder, orderOf, pointNames } from "./support/orders.mjs"

// Looser dimensions cross the workshop's chain, which is still the tightest. The buyer repeats its own.
function largest() {
  const order = evenOrder(pointNames(50), 200)
  for (let number = 50; number <= 100; number++) {
    const [from, to] = [number % 25 + 1, number * 7 % 24 + 27]
    order.workshop.push({ number, span: { from, to }, drawn: callout((to - from) * halfInch, 10_000_000) })
    order.buyer.push({ ...order.buyer[number % 49], number })
  }

  order.finest = 10_000
  return order
}

await withSite(async start => {
  const browser = await start()
  const { texts } = browser

  // Only the buyer's dimensions that span one or two links pass, until all 49 are held to ±0.01.
  await openOrder(browser, largest())
  await browser.click("Compare")
  assert.deepEqual(await texts(".tally li"), ["Passes: 4", "Fails: 96"])
  await browser.click("Tighten", "Drawings", "Sheet")
  assert.deepEqual(await texts(".stamp"), ["Agreed"])
  assert.equal((await texts(".sheet tbody tr")).length, 200)
  const aims = await texts(".sheet .aim")
  assert.equal(aims.length, 100)
  assert.deepEqual(aims.slice(0, 48), Array(48).fill("12.70 ±0.01"))

  // The last link is left a spare hundredth. Of its two middles, 12.70 adds up with those that cross it.
  const last = await texts(".checks tr:nth-child(49) :is(.aim, .limit)")
  assert.deepEqual(last, ["12.70 ±0.01", "12.690", "12.720"])

  // This is about as many points as fit in a file that's small enough to be read.
  await chooseFile(browser, orderOf(pointNames(35_000), [], []))
  while ((await texts("dialog .alert")).length === 0);
  assert.match((await texts("dialog .alert"))[0], /50 points, and 100 dimensions/)
})
