#!/usr/bin/env node
// Times the plan on orders of the largest size, which have to show it within five seconds.
import assert from "node:assert/strict"
import { withSite } from "./support/browser.mjs"
import { between, count } from "./support/lists.mjs"
import { callout, halfInch, micron, openOrder, orderOf, pointNames, thousandth } from "./support/orders.mjs"

// There are 50 points, half an inch apart. `workshop` and `buyer` give each dimension's two points,
// how far its size is off, and its variation: in microns, and in thousandths of an inch.
function fiftyPoints(furthest, workshop, buyer) {
  const drawn = (lines, unit) => lines.map(([from, to, off, variation]) =>
    [from, to, callout((to - from) * halfInch + off * unit, variation * unit)])
  return {
    furthest: furthest * micron,
    ...orderOf(pointNames(50), drawn(workshop, micron), drawn(buyer, thousandth)),
  }
}

function anySpan(longest = 49) {
  const from = between(1, 49)
  return [from, between(from + 1, Math.min(from + longest, 50))]
}

const chain = variation => count(49, from => [from, from + 1, 0, variation])
const repeated = variation => count(51, at => [at % 49 + 1, at % 49 + 2, 0, variation])
const anyBuyer = (size, longest) => count(size, () => [...anySpan(longest), between(-8, 8), between(2, 14)])

const orders = {
  "loose dimensions across a chain":
    fiftyPoints(500, [...chain(200), ...count(51, () => [...anySpan(), 0, 5000])], anyBuyer(100)),
  "a tangle of close dimensions":
    fiftyPoints(300, [...chain(200), ...count(51, () => [...anySpan(6), between(-9, 9) * 10, between(15, 40) * 10])], anyBuyer(100, 12)),
  "long chains, and a different range for each link": fiftyPoints(10_000, [...chain(3000), ...repeated(3500)], [
    ...count(49, from => [from, from + 1, 100 + from, 5 + 2 * from]),
    ...count(51, at => [at % 5 + 1, 50 - at % 7, 5400, 5000]),
  ]),
  "one chain": fiftyPoints(1000, chain(400), count(100, () => {
    const [from, to] = anySpan()
    return [from, to, between(-20, 20), (to - from) * between(2, 9)]
  })),
  "half of the points uncontrolled":
    fiftyPoints(200, count(75, at => [at % 24 + 1, at % 24 + 2, 0, 200 + at]), anyBuyer(100)),
  "limits that nothing can hold": fiftyPoints(0, count(99, at => [at % 40 + 1, at % 40 + 2, 0, 200 + at]),
    count(100, at => at === 1 ? [1, 2, 0, 5] : [at % 40 + 1, 42 + at % 9, 0, 0])),
  "direct dimensions that don't fit": fiftyPoints(0, count(99, at => [2 * (at % 24) + 1, 2 * (at % 24) + 3, 0, 200 + at]),
    count(100, at => at === 1 ? [1, 3, 0, 5] : [1, 2 * (at % 23) + 4, 900, 5])),
}

await withSite(async start => {
  const browser = await start()
  const { texts } = browser

  for (const [name, order] of Object.entries(orders)) {
    await openOrder(browser, order)
    assert.match((await texts(".summary h2"))[0], /^(9\d|100) of 100 buyer dimensions break/, name)
    const began = performance.now()
    await browser.click("Plan the whole order")
    const [outcome] = await texts(".outcome")
    const seconds = (performance.now() - began) / 1000
    console.log(`${name}: ${seconds.toFixed(1)} s`)
    assert.ok(seconds < 5, name)

    // A long table only draws the rows that are in view, so the last has to come with scrolling.
    await browser.inPage(async () => {
      const tags = () => [...document.querySelectorAll(".plan-effects .tag")]
      while (tags().at(-1)?.textContent !== "B100") {
        document.querySelector("dialog.plan").scrollBy(0, 2000)
        await new Promise(requestAnimationFrame)
      }
    })

    await browser.click("Accept the plan", "Plan the whole order")
    assert.ok(outcome.startsWith(`With this plan: ${(await texts(".summary h2"))[0]}.`), name)
    assert.deepEqual(await texts(".outcome"), ["The plan finds nothing to change."], name)
    await browser.click("Close")
  }
})
