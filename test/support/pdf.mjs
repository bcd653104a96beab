// Reads the text of a PDF that Chromium printed. It knows no more of the format than that takes.
import { inflateSync } from "node:zlib"

// Returns each page's text in the order that it was drawn, with no spaces.
export function pagesOf(base64) {
  const pdf = atob(base64)
  const objects = new Map([...pdf.matchAll(/^(\d+) 0 obj\n(.*?)\nendobj$/gms)].map(it => [it[1], it[2]]))

  function stream(owner, key) {
    const object = objects.get(owner.match(`/${key} (\\d+) 0 R`)[1])
    return inflateSync(Buffer.from(object.match(/stream\n(.*)\nendstream/s)[1], "latin1")).toString("latin1")
  }

  return [...objects.values()].filter(it => /^<<\/Type \/Page\b/.test(it)).map(page => {
    const fonts = new Map([...page.matchAll(/\/(F\d+) (\d+) 0 R/g)]
      .map(([, name, id]) => [name, decoderFor(stream(objects.get(id), "ToUnicode"))]))
    let text = "", decode
    for (const [, font, glyphs] of stream(page, "Contents").matchAll(/\/(F\d+) [\d.]+ Tf|<(\w+)> Tj/g)) {
      if (font) decode = fonts.get(font)
      else text += decode(glyphs)
    }
    return text.replace(/\s/g, "")
  })
}

// A line gives a glyph and its letter, or a run of glyphs and the first one's letter.
function decoderFor(table) {
  const letters = new Map()
  const lines = table.split("endcodespacerange")[1].matchAll(/^<(\w+)> (?:<(\w+)> )?<(\w{4})>$/gm)
  for (const [, first, last = first, letter] of lines) {
    for (let glyph = hex(first); glyph <= hex(last); glyph++) {
      letters.set(glyph, String.fromCharCode(hex(letter) + glyph - hex(first)))
    }
  }

  const code = table.includes("<0000> <FFFF>") ? /..../g : /../g
  return glyphs => glyphs.match(code).map(glyph => letters.get(hex(glyph))).join("")
}

const hex = digits => parseInt(digits, 16)
