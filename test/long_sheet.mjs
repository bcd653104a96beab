#!/usr/bin/env node
// Prints a sheet that runs to several pages, and reads each page of the PDF.
import assert from "node:assert/strict"
import { withSite } from "./support/browser.mjs"
import { evenOrder, openOrder } from "./support/orders.mjs"
import { pagesOf } from "./support/pdf.mjs"

const has = (page, words) => page.includes(words.replaceAll(" ", ""))

await withSite(async start => {
  const browser = await start()
  await openOrder(browser, evenOrder(Array.from({ length: 12 }, (_, at) => `P${at + 1}`), 200))
  await browser.click("Sheet")
  const pages = pagesOf((await browser.send("Page.printToPDF")).data)
  assert(has(pages[1], "Draft, not agreed"), `the second page has only: ${pages[1]}`)
})
