// Has Chromium print a PDF, and reads its text. It knows no more of the format than that takes.
import { inflateSync } from "node:zlib"

// These are in inches.
export const a4 = { paperWidth: 8.27, paperHeight: 11.69 }
export const usLetter = { paperWidth: 8.5, paperHeight: 11 }

// Returns the PDF in base 64.
export const print = async (browser, paper) => (await browser.send("Page.printToPDF", paper)).data

// Returns each page's text in the order that it was drawn, with no spaces.
export const pagesOf = base64 => lettersOf(base64).map(textOf)

export const textOf = letters => letters.map(it => it.letter).join("")

// Returns each page's letters in that order, each with its size and the height of its line above
// the bottom of the paper, in points. Those two are only right for text that's level.
export function lettersOf(base64) {
  const pdf = atob(base64)
  const objects = new Map([...pdf.matchAll(/^(\d+) 0 obj\n(.*?)\nendobj$/gms)].map(it => [it[1], it[2]]))

  function stream(owner, key) {
    const object = objects.get(owner.match(`/${key} (\\d+) 0 R`)[1])
    return inflateSync(Buffer.from(object.match(/stream\n(.*)\nendstream/s)[1], "latin1")).toString("latin1")
  }

  return [...objects.values()].filter(it => /^<<\/Type \/Page\b/.test(it)).map(page => {
    const fonts = new Map([...page.matchAll(/\/(F\d+) (\d+) 0 R/g)]
      .map(([, name, id]) => [name, decoderFor(stream(objects.get(id), "ToUnicode"))]))
    const letters = [], saved = []
    let frame = { scale: 1, y: 0 }, decode, size, y
    for (const line of stream(page, "Contents").split("\n")) {
      const words = line.split(" "), operator = words.at(-1)
      if (operator === "q") saved.push(frame)
      if (operator === "Q") frame = saved.pop()
      if (operator === "cm") frame = { scale: frame.scale * words[3], y: frame.y + frame.scale * words[5] }
      if (operator === "Tf") [decode, size] = [fonts.get(words[0].slice(1)), Math.abs(frame.scale * words[1])]
      if (operator === "Tm") y = frame.y + frame.scale * words[5]
      if (operator === "Tj") {
        for (const letter of decode(words.at(-2).slice(1, -1)).replace(/\s/g, "")) letters.push({ letter, size, y })
      }
    }

    return letters
  })
}

// A line gives a glyph and its letter, or a run of glyphs and the first one's letter.
function decoderFor(table) {
  const letters = new Map()
  const lines = table.split("endcodespacerange")[1].matchAll(/^<(\w+)> (?:<(\w+)> )?<(\w{4})>$/gm)
  for (const [, first, last = first, letter] of lines) {
    for (let glyph = hex(first); glyph <= hex(last); glyph++) {
      letters.set(glyph, String.fromCharCode(hex(letter) + glyph - hex(first)))
    }
  }

  const code = table.includes("<0000> <FFFF>") ? /..../g : /../g
  return glyphs => glyphs.match(code).map(glyph => letters.get(hex(glyph))).join("")
}

const hex = digits => parseInt(digits, 16)
