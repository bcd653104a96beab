// Makes orders for the scripts, and opens them as the inspector would open a file.
import { count } from "./lists.mjs"

export const micron = 1000, thousandth = 25_400, halfInch = 12_700_000

export const callout = (nominal, variation) =>
  ({ nominal, limits: { low: nominal - variation, high: nominal + variation } })

export const pointNames = size => count(size, id => `P${id}`)

// Each dimension is given as its two points, which count from 1, and its callout.
export function orderOf(names, workshop, buyer) {
  const numbered = lines => lines.map(([from, to, drawn], at) => ({ number: at + 1, span: { from, to }, drawn }))
  return {
    points: names.map((name, at) => ({ id: at + 1, name })),
    workshop: numbered(workshop),
    buyer: numbered(buyer),
  }
}

// The points are half an inch apart. The workshop measures from each to the next, within so many
// microns, and the buyer measures from the last, within 0.02 in.
export function evenOrder(names, microns) {
  const last = names.length
  const workshop = count(last - 1, from => [from, from + 1, callout(halfInch, microns * micron)])
  const buyer = count(last - 1, to => [last, to, callout((last - to) * halfInch, 20 * thousandth)])
  return {
    details: { instrument: "Long forceps", reference: `PO ${last}/${microns}` },
    ...orderOf(names, workshop, buyer),
  }
}

export async function openOrder(browser, order) {
  await chooseFile(browser, order)
  await browser.inPage(async () => {
    while (document.querySelector("dialog.orders")) await new Promise(requestAnimationFrame)
  })
}

export async function chooseFile(browser, order) {
  await browser.click("Orders")
  await browser.inPage(text => {
    const chosen = new DataTransfer()
    chosen.items.add(new File([text], "order.json"))
    const field = document.querySelector("input[type=file]")
    field.files = chosen.files
    field.dispatchEvent(new Event("change", { bubbles: true }))
  }, JSON.stringify(order))
}
