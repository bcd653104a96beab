#!/usr/bin/env node
// Prints sheets of many lengths, and reads each page of the PDF, since pages can be parted.
import assert from "node:assert/strict"
import { withSite } from "./support/browser.mjs"
import { evenOrder, openOrder } from "./support/orders.mjs"
import { pagesOf } from "./support/pdf.mjs"

const has = (page, words) => page.toLowerCase().includes(words.toLowerCase().replaceAll(" ", ""))

const letter = { paperWidth: 8.5, paperHeight: 11 }
const a4 = { paperWidth: 8.27, paperHeight: 11.69 }

async function checkPages(browser, order, stamp, paper) {
  const pages = pagesOf((await browser.send("Page.printToPDF", paper)).data)
  const { instrument, reference } = order.details
  for (const [at, page] of pages.entries()) {
    for (const words of [stamp, instrument, reference, `Page ${at + 1} of ${pages.length}`]) {
      assert(has(page, words), `page ${at + 1} of ${reference} lacks "${words}"`)
    }
  }

  const lines = await browser.inPage(() =>
    [...document.querySelectorAll(".sheet :is(tbody tr, li, .signatures)")].map(it => it.textContent))
  assert(lines.length > order.workshop.length + order.buyer.length)
  for (const line of lines) {
    assert.equal(pages.filter(page => has(page, line)).length, 1, `"${line}" isn't whole on one page`)
  }

  return pages.length
}

await withSite(async start => {
  const browser = await start()
  const lengths = new Set()
  for (let count = 6; count <= 24; count += 2) {
    const names = Array.from({ length: count }, (_, at) => `P${at + 1}`)
    for (const [microns, stamp] of [[200, "Draft, not agreed"], [20, "Agreed"]]) {
      const order = evenOrder(names, microns)
      await openOrder(browser, order)
      await browser.click("Sheet")
      for (const paper of [letter, a4]) lengths.add(await checkPages(browser, order, stamp, paper))
    }
  }

  assert([1, 2, 3].every(length => lengths.has(length)))
})
