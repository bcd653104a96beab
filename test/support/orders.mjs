// Makes orders for the scripts, and opens them as the inspector would open a file.
const halfInch = 12_700_000

export const callout = (nominal, variation) =>
  ({ nominal, limits: { low: nominal - variation, high: nominal + variation } })

// The points are half an inch apart. The workshop measures from each to the next, within so many
// microns, and the buyer measures from the last, within 0.02 in.
export function evenOrder(names, microns) {
  const points = names.map((name, at) => ({ id: at + 1, name }))
  const numbers = points.slice(0, -1).map(point => point.id)
  return {
    details: { instrument: "Long forceps", reference: `PO ${names.length}/${microns}` },
    points,
    workshop: numbers.map(number => (
      { number, span: { from: number, to: number + 1 }, drawn: callout(halfInch, microns * 1000) }
    )),
    buyer: numbers.map(number => ({
      number,
      span: { from: names.length, to: number },
      drawn: callout((names.length - number) * halfInch, 508_000),
    })),
  }
}

export async function openOrder(browser, order) {
  await chooseFile(browser, order)
  await browser.inPage(async () => {
    while (document.querySelector("dialog.orders")) await new Promise(requestAnimationFrame)
  })
}

export async function chooseFile(browser, order) {
  await browser.click("Orders")
  await browser.inPage(text => {
    const chosen = new DataTransfer()
    chosen.items.add(new File([text], "order.json"))
    const field = document.querySelector("input[type=file]")
    field.files = chosen.files
    field.dispatchEvent(new Event("change", { bubbles: true }))
  }, JSON.stringify(order))
}
