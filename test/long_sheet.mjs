#!/usr/bin/env node
// Prints sheets of many lengths, and reads each page of the PDF, since pages can be parted.
import assert from "node:assert/strict"
import { withSite } from "./support/browser.mjs"
import { evenOrder, openOrder, pointNames } from "./support/orders.mjs"
import { a4, pagesOf, print, usLetter } from "./support/pdf.mjs"

const has = (page, words) => page.toLowerCase().includes(words.toLowerCase().replaceAll(" ", ""))

async function checkPages(browser, order, stamp, paper) {
  const pages = pagesOf(await print(browser, paper))
  const { instrument, reference } = order.details
  for (const [at, page] of pages.entries()) {
    for (const words of [stamp, instrument, reference, `Page ${at + 1} of ${pages.length}`]) {
      assert(has(page, words), `page ${at + 1} of ${reference} lacks "${words}"`)
    }
  }

  const lines = await browser.texts(".sheet :is(tbody tr, li, .signatures)")
  assert(lines.length > order.workshop.length + order.buyer.length)
  for (const line of lines) {
    assert.equal(pages.filter(page => has(page, line)).length, 1, `"${line}" isn't whole on one page`)
  }

  return pages.length
}

await withSite(async start => {
  const browser = await start()
  const lengths = new Set()
  for (let points = 6; points <= 24; points += 2) {
    for (const [microns, stamp] of [[200, "Draft, not agreed"], [20, "Agreed"]]) {
      const order = evenOrder(pointNames(points), microns)
      await openOrder(browser, order)
      await browser.click("Sheet")
      for (const paper of [usLetter, a4]) lengths.add(await checkPages(browser, order, stamp, paper))
    }
  }

  assert([1, 2, 3].every(length => lengths.has(length)))
})
