#!/usr/bin/env node
// Prints sheets whose diagrams are taller or wider than the paper, and measures the PDF's letters.
import assert from "node:assert/strict"
import { withSite } from "./support/browser.mjs"
import { count } from "./support/lists.mjs"
import { callout, openOrder, orderOf, pointNames } from "./support/orders.mjs"
import { a4, lettersOf, print, textOf, usLetter } from "./support/pdf.mjs"

const papers = {
  "A4": a4,
  "Letter": usLetter,
  "Letter, on its side": { paperWidth: usLetter.paperHeight, paperHeight: usLetter.paperWidth },
}

// These are in points. The example's labels are a little over the least size.
const margin = 34, leastSize = 6

const squeezed = text => text.replace(/\s/g, "")

// `workshop` and `buyer` give each dimension's two points, and `place` says where a point lies.
function spanning(names, workshop, buyer, place = id => id * 6_350_000) {
  const drawn = (spans, variation) => spans.map(([from, to]) =>
    [from, to, callout(Math.abs(place(to) - place(from)), variation)])
  return {
    details: { instrument: "Test", reference: "PO 1" },
    ...orderOf(names, drawn(workshop, 50_000), drawn(buyer, 508_000)),
  }
}

// The workshop measures from the first points to each later one, and the buyer from the last.
function fanned(points, dimensions) {
  const spans = count(points, from => count(points - from, step => [from, from + step])).flat().slice(0, dimensions)
  return spanning(pointNames(points), spans, spans.map(span => span.map(id => points + 1 - id)))
}

async function checkPrintout(browser, name, order) {
  await openOrder(browser, order)
  await browser.click("Sheet")
  const shown = await Promise.all([".running-foot", ".stamp", ".sheet .label"].map(browser.texts))
  const [[foot], [stamp], labels] = shown.map(texts => texts.map(squeezed))
  assert.equal(labels.length, order.workshop.length + order.buyer.length, name)

  for (const [paperName, paper] of Object.entries(papers)) {
    const pages = lettersOf(await print(browser, paper))
    const where = `${name}, on ${paperName}`
    for (const [at, page] of pages.entries()) {
      const first = page[textOf(page).lastIndexOf(`${stamp}·`)]
      assert(first, `${where}: page ${at + 1} has no foot`)
      const lowest = textOf(page.filter(it => it.y < first.y + 1.25 * first.size))
      assert.equal(lowest, `Page${at + 1}of${pages.length}${foot}`, `${where}: page ${at + 1}'s foot isn't clear`)
    }

    const pageTexts = pages.map(textOf)
    for (const label of labels) {
      const found = pageTexts.flatMap((text, at) => text.includes(label) ? [pages[at][text.indexOf(label)]] : [])
      assert.equal(found.length, 1, `${where}: ${label} isn't on just one page`)
      assert(found[0].y + found[0].size < paper.paperHeight * 72 - margin, `${where}: ${label} is cut`)
      assert(found[0].size >= leastSize, `${where}: ${label} is only ${found[0].size.toFixed(1)} pt`)
    }
  }
}

const chain = count(49, from => [from, from + 1])
const overall = count(100, at => [at % 2 + 1, 50 - at % 3])
const longNames = count(50, id => `Station ${id} on the shank`)

const orders = {
  "16 points": fanned(16, 29),
  "wide, but not tall": spanning(pointNames(50), chain, [[50, 1]]),
  "one long gap": spanning(longNames, chain, overall, id => id * 127_000 + (id > 25) * 254_000_000),
  "the largest": fanned(50, 100),
  "the largest, with long names and a line for each dimension": {
    ...spanning(longNames, overall, overall),
    details: { instrument: "Forceps with a very long name, ".repeat(12), reference: "PO 1" },
  },
}

// These grow by less than a page at a time, so the breaks fall in many places.
for (let size = 8; size <= 44; size += 6) orders[`${size} dimensions`] = fanned(12, size)

await withSite(async start => {
  const browser = await start()
  for (const [name, order] of Object.entries(orders)) await checkPrintout(browser, name, order)
})
