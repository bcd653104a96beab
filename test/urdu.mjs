#!/usr/bin/env node
// Urdu runs from right to left, and a browser turns round whatever lies between two such names.
import assert from "node:assert/strict"
import { withSite } from "./support/browser.mjs"
import { evenOrder, openOrder } from "./support/orders.mjs"

// Returns the text of each match in which an Urdu word, or any other character, is drawn to the
// left of the one before it.
function scrambled(selector) {
  return [...document.querySelectorAll(selector)].filter(element => {
    const boxes = [...element.childNodes].filter(node => node.nodeType === Node.TEXT_NODE)
      .flatMap(node => [...node.data.matchAll(/\p{sc=Arabic}+|[^\s\p{Cf}]/gu)].map(found => {
        const range = document.createRange()
        range.setStart(node, found.index)
        range.setEnd(node, found.index + found[0].length)
        return range.getBoundingClientRect()
      }))
    return boxes.slice(1).some((box, at) => box.y < boxes[at].y + boxes[at].height / 2 && box.x < boxes[at].x - 1)
  }).map(element => element.textContent)
}

await withSite(async start => {
  const browser = await start()
  await openOrder(browser, evenOrder(["نوک", "جوڑ", "حلقہ"], 400))
  await browser.click("Sheet")
  assert.deepEqual(await browser.inPage(scrambled, ".checks .words"), [])
})
