#!/usr/bin/env node
// Prints to real PDFs and reads them back. Chromium lays out the first print after a load in its
// own way, which a page test's `set_printing` doesn't show.
import assert from "node:assert/strict"
import { test } from "node:test"
import { withChromium } from "./support/chromium.mjs"
import { visibleText } from "./support/pdf.mjs"

// A line may break at any space, so texts are compared without them.
const squeezed = text => text.replace(/\s/g, "")

// The text of each page.
async function printAfterReload(tab, paper = "letter") {
  await tab.reload()
  const [paperWidth, paperHeight] = { letter: [8.5, 11], a4: [8.27, 11.69] }[paper]
  const { data } = await tab.send("Page.printToPDF", { paperWidth, paperHeight, preferCSSPageSize: true })
  return visibleText(Buffer.from(data, "base64"), 10).map(squeezed)
}

const dayNames = tab => tab.run(() => [...document.querySelectorAll(".strip .name")].map(it => it.textContent))

async function rename(tab, oldName, newName) {
  await tab.run(name => document.querySelector(`[aria-label="Edit ${name}"]`).click(), oldName)
  await tab.until(() => document.querySelector("dialog input") !== null)
  await tab.run(() => document.querySelector("dialog input").select())
  await tab.send("Input.insertText", { text: newName })
  await tab.run(() => document.querySelector("dialog .primary").click())
  await tab.until(name => document.querySelector(`[aria-label="Edit ${name}"]`) !== null, newName)
}

async function expectWholeExample(tab) {
  const [sheet, ...others] = await printAfterReload(tab)
  for (const line of [
    `Mon Mar 1 Tue Mar 2 Wed Mar 3 Thu Mar 4 Fri Mar 5 Mon Mar 8 Tue Mar 9 Wed Mar 10 Thu Mar 11
     Fri Mar 12 Mon Mar 15 Tue Mar 16 Wed Mar 17 Thu Mar 18 Fri Mar 19 Mon Mar 22 Tue Mar 23
     Wed Mar 24 Work Hold Cost`,
    "Nora Vale $900 · No release SW W H W H W W H W H W H W H W H H WF 10 8 $16,200",
    "Otto Marsh $250 · No release SW H H H W H H H H W H H H WF 4 10 $3,500",
  ]) {
    assert.ok(sheet.includes(squeezed(line)), `The sheet lacks “${line}”. It has ${sheet}`)
  }

  assert.deepEqual(others, [])
}

await withChromium(async openTab => {
  await test("the example is whole with every day named like a scene", async () => {
    const tab = await openTab()
    for (const name of await dayNames(tab)) await rename(tab, name, `EXT. ${name.toUpperCase()} - DAY`)
    await expectWholeExample(tab)
    await tab.close()
  })

  await test("the example is whole with two long names", async () => {
    const tab = await openTab()
    await rename(tab, "Harbor", "EXT. HARBOR - DAY, scenes 1, 2 and 14")
    await rename(tab, "Kitchen", "INT. KITCHEN - DAY, scenes 3, 4 and 22")
    await expectWholeExample(tab)
    await tab.close()
  })
})
