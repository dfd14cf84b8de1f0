// Reads the text that can be seen in a PDF that Chromium made.
import zlib from "node:zlib"

// The text of each page. A PDF keeps some that runs off the paper, so this leaves out any that
// ends outside the margins. It takes each letter to be half as wide as it is high.
export function visibleText(pdf, marginInMm) {
  const source = pdf.toString("latin1")
  const starts = new Map([...source.matchAll(/^(\d+) 0 obj$/gm)].map(it => [it[1], it.index]))
  const object = id => source.slice(starts.get(id), source.indexOf("\nendobj", starts.get(id)))
  const referredTo = (text, key) => text.match(`${key} (\\d+) 0 R`)[1]
  const stream = id => {
    const [, head, body] = object(id).match(/^(.*?)stream\n(.*)\nendstream$/s)
    return head.includes("/FlateDecode") ? zlib.inflateSync(Buffer.from(body, "latin1")).toString("latin1") : body
  }

  const fonts = {}
  const font = id => fonts[id] ??= lettersOf(stream(referredTo(object(id), "/ToUnicode")))

  function read(id, start, isOnPaper) {
    const saved = []
    let text = "", operands = [], place = start, line, letters, size
    for (const word of stream(id).split(/\s+/)) {
      if (!/^[A-Za-z]/.test(word)) {
        operands.push(word)
        continue
      }

      // Chromium names a font or a drawing for its object, as in /F12 or /X34.
      const numbers = operands.map(Number), named = operands[0]?.slice(2)
      if (word === "q") saved.push(place)
      if (word === "Q") place = saved.pop()
      if (word === "cm") place = times(numbers, place)
      if (word === "Tm") line = numbers
      if (word === "Td") line = times([1, 0, 0, 1, ...numbers], line)
      if (word === "Tf") [letters, size] = [font(named), numbers[1]]
      if (word === "Do" && object(named).includes("/Subtype /Form")) text += read(named, place, isOnPaper)
      if (word === "Tj") {
        const glyphs = operands[0].match(/\w{4}/g)
        const end = times([1, 0, 0, 1, glyphs.length * size / 2, 0], times(line, place))
        if (isOnPaper(end[4], end[5])) text += glyphs.map(it => letters.get(parseInt(it, 16))).join("")
      }

      operands = []
    }

    return text
  }

  const margin = marginInMm * 72 / 25.4 - 1
  return [...starts.keys()].map(object).filter(it => it.includes("<</Type /Page\n")).map(page => {
    const [width, height] = page.match(/MediaBox \[0 0 (\S+) (\S+)\]/).slice(1).map(Number)
    const isOnPaper = (x, y) => margin <= x && x <= width - margin && margin <= y && y <= height - margin
    return read(referredTo(page, "/Contents"), [1, 0, 0, 1, 0, 0], isOnPaper)
  })
}

function times([a, b, c, d, e, f], [g, h, i, j, k, l]) {
  return [a * g + b * i, a * h + b * j, c * g + d * i, c * h + d * j, e * g + f * i + k, e * h + f * j + l]
}

// Each line of a font's map has a glyph, or the first and last of a run, and then their text.
function lettersOf(map) {
  const letters = new Map()
  const lines = map.split("endcodespacerange")[1].matchAll(/^<(\w+)> (?:<(\w+)> )?<(\w+)>$/gm)
  for (const [, first, last = first, text] of lines) {
    const [from, to] = [first, last].map(it => parseInt(it, 16))
    for (let glyph = from; glyph <= to; glyph++) {
      letters.set(glyph, String.fromCharCode(...text.match(/..../g).map(it => parseInt(it, 16) + glyph - from)))
    }
  }

  return letters
}
