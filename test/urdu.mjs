#!/usr/bin/env node
// Urdu runs from right to left, and a browser turns round whatever lies between two such names.
import assert from "node:assert/strict"
import { withSite } from "./support/browser.mjs"
import { evenOrder, openOrder } from "./support/orders.mjs"

// Returns the text of each element in which an Urdu word, or any other character, is drawn to the
// left of the one before it.
function scrambled() {
  return [...document.querySelectorAll("body *")].filter(element => {
    const boxes = [...element.childNodes].filter(node => node.nodeType === Node.TEXT_NODE)
      .flatMap(node => [...node.data.matchAll(/\p{sc=Arabic}+|[^\s\p{Cf}]/gu)].map(found => {
        const range = document.createRange()
        range.setStart(node, found.index)
        range.setEnd(node, found.index + found[0].length)
        return range.getBoundingClientRect()
      })).filter(box => box.width > 0)
    return boxes.slice(1).some((box, at) => box.y < boxes[at].y + boxes[at].height / 2 && box.x < boxes[at].x - 1)
  }).map(element => element.textContent)
}

await withSite(async start => {
  const browser = await start()
  const details = { instrument: "چمٹی", reference: "1042-7", buyer: "خریدار", workshop: "کارخانہ" }
  await openOrder(browser, { ...evenOrder(["نوک", "جوڑ", "حلقہ"], 400), details })
  await browser.showCopies()

  const found = new Set()
  for (const step of [
    "Tighten W1", "Cancel", "Request a concession", "Save request", "Copy the request", "Granted",
    "Sheet", "Drawings", "Remove جوڑ", "Orders", "Delete this order",
  ]) {
    await browser.click(step)
    for (const media of ["print", "screen"]) {
      await browser.send("Emulation.setEmulatedMedia", { media })
      for (const text of await browser.inPage(scrambled)) found.add(text)
    }
  }

  assert.match((await browser.texts("#copy"))[0], /1042-7/)
  assert.deepEqual([...found], [])
})
