#!/usr/bin/env node
// Prints to real PDFs and reads them back. Chromium lays out the first print after a load in its
// own way, which a page test's `set_printing` doesn't show.
import assert from "node:assert/strict"
import { test } from "node:test"
import { withChromium } from "./support/chromium.mjs"
import { visibleText } from "./support/pdf.mjs"

// A line may break at any space, so texts are compared without them.
const squeezed = text => text.replace(/\s/g, "")

// The text of each page.
async function printAfterReload(tab, paper = "letter") {
  await tab.reload()
  const [paperWidth, paperHeight] = { letter: [8.5, 11], a4: [8.27, 11.69] }[paper]
  const { data } = await tab.send("Page.printToPDF", { paperWidth, paperHeight, preferCSSPageSize: true })
  return visibleText(Buffer.from(data, "base64"), 10).map(squeezed)
}

const dayNames = tab => tab.run(() => [...document.querySelectorAll(".strip .name")].map(it => it.textContent))

async function rename(tab, oldName, newName) {
  await tab.run(name => document.querySelector(`[aria-label="Edit ${name}"]`).click(), oldName)
  await tab.until(() => document.querySelector("dialog input") !== null)
  await tab.run(() => document.querySelector("dialog input").select())
  await tab.send("Input.insertText", { text: newName })
  await tab.run(() => document.querySelector("dialog .primary").click())
  await tab.until(name => document.querySelector(`[aria-label="Edit ${name}"]`) !== null, newName)
}

async function expectWholeExample(tab) {
  const [sheet, ...others] = await printAfterReload(tab)
  for (const line of [
    `Mon Mar 1 Tue Mar 2 Wed Mar 3 Thu Mar 4 Fri Mar 5 Mon Mar 8 Tue Mar 9 Wed Mar 10 Thu Mar 11
     Fri Mar 12 Mon Mar 15 Tue Mar 16 Wed Mar 17 Thu Mar 18 Fri Mar 19 Mon Mar 22 Tue Mar 23
     Wed Mar 24 Work Hold Cost`,
    "Nora Vale $900 · No release SW W H W H W W H W H W H W H W H H WF 10 8 $16,200",
    "Otto Marsh $250 · No release SW H H H W H H H H W H H H WF 4 10 $3,500",
  ]) {
    assert.ok(sheet.includes(squeezed(line)), `The sheet lacks “${line}”. It has ${sheet}`)
  }

  assert.deepEqual(others, [])
}

const words = ["EXT.", "HARBOR", "-", "DAY,", "scenes", "14", "WAREHOUSE", "Schoolhouse", "ШКОЛА", "WWWWWW"]

// A film whose names run from one word to a page of them, with or without spaces.
function drawFilm(seed) {
  let state = seed
  const below = limit => (state = (state * 48271 + 11) % 2147483647) % limit
  const oneOf = choices => choices[below(choices.length)]
  const some = (count, make) => Array.from({ length: count }, (_, index) => make(index))
  const name = most => some(1 + below(most), () => oneOf(words)).join(oneOf([" ", " ", "/"]))
  const [wordsInDay, wordsInActor] = [[1, 4, 10, 30, 150][seed % 5], [2, 3, 25][seed % 3]]

  const cast = some(oneOf([1, 8, 30]), id => ({
    id,
    name: `Actor ${id}: ${name(wordsInActor)}`,
    day_rate: oneOf([250, 1246.5, 999999.99]),
    release: oneOf(["not_allowed", { shooting_days: 2 }]),
  }))
  const days = some(oneOf([3, 18, 20, 40, 45]), id => ({
    id,
    name: name(wordsInDay),
    cast: cast.map(actor => actor.id).filter(() => below(3) === 0),
    is_pinned: below(5) === 0,
    after: id > 0 && below(10) === 0 ? [id - 1] : [],
  }))

  let date = 0
  const longestStep = oneOf([1, 1, 3])
  const dates = days.map(() => new Date(Date.UTC(2027, 2, date += 1 + below(longestStep))).toJSON().slice(0, 10))
  const currency = oneOf(["usd", "chf"])
  return { stet_version: 3, title: name(oneOf([2, 30])), currency, week: [1, 2, 3, 4, 5], cast, dates, days }
}

async function openFilm(tab, film) {
  await tab.run(text => {
    const [input, transfer] = [document.querySelector("input[type=file]"), new DataTransfer()]
    transfer.items.add(new File([text], "film.json"))
    input.files = transfer.files
    for (const name of ["input", "change"]) input.dispatchEvent(new Event(name, { bubbles: true }))
  }, JSON.stringify(film))
  await tab.until(title => document.querySelector("h1").textContent === title, film.title)
}

function chartOnScreen() {
  const texts = (parent, selector) => [...parent.querySelectorAll(selector)].map(it => it.textContent)
  return {
    total: texts(document, "#total")[0],
    titles: texts(document, "#board .strips th"),
    dates: texts(document, "#board .date"),
    rows: [...document.querySelectorAll("#board .actor")].map(row => ({
      who: texts(row, ".who")[0],
      cells: texts(row, ".cell"),
      figures: texts(row, ".figure"),
    })),
  }
}

// The columns are shared evenly among as few sheets as will take 20 each. A large cast runs on
// over several pages.
async function expectWholeChart(tab, paper) {
  const pages = await printAfterReload(tab, paper)
  const { total, titles, dates, rows } = await tab.run(chartOnScreen)
  const sheets = pages.join("").split(squeezed("Day Out of Days")).slice(1)
  assert.equal(sheets.length, Math.ceil(dates.length / 20))
  for (const [number, sheet] of sheets.entries()) {
    const part = all => all.slice(...[number, number + 1].map(it => Math.floor(all.length * it / sheets.length)))
    for (const line of [
      ["Cast cost", total],
      [...part(dates), "Work Hold Cost"],
      ...rows.map(row => [row.who, ...part(row.cells), ...row.figures]),
      ...part(titles).map(title => [title]),
    ]) {
      assert.ok(sheet.includes(squeezed(line.join(""))), `Sheet ${number + 1} lacks “${line.join(" ")}”.`)
    }
  }

  assert.ok(!pages.includes(""), "A page is blank.")
}

await withChromium(async openTab => {
  await test("the example is whole with every day named like a scene", async () => {
    const tab = await openTab()
    for (const name of await dayNames(tab)) await rename(tab, name, `EXT. ${name.toUpperCase()} - DAY`)
    await expectWholeExample(tab)
    await tab.close()
  })

  await test("the example is whole with two long names", async () => {
    const tab = await openTab()
    await rename(tab, "Harbor", "EXT. HARBOR - DAY, scenes 1, 2 and 14")
    await rename(tab, "Kitchen", "INT. KITCHEN - DAY, scenes 3, 4 and 22")
    await expectWholeExample(tab)
    await tab.close()
  })

  for (let seed = 1; seed <= 15; seed++) {
    await test(`paper has all that the screen's chart has, for film ${seed}`, async () => {
      const tab = await openTab()
      await openFilm(tab, drawFilm(seed))
      await expectWholeChart(tab, seed % 2 === 0 ? "a4" : "letter")
      await tab.close()
    })
  }
})
