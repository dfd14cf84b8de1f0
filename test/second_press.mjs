#!/usr/bin/env node
// The second press of a double click may come late, or slip, which a page test can't do.
import assert from "node:assert/strict"
import { test } from "node:test"
import { setTimeout as sleep } from "node:timers/promises"
import { withChromium } from "./support/chromium.mjs"

// Where Cancel falls depends on the window, so this moves it over the part, and gives that point.
function putCancelOver(selector) {
  document.getAnimations().forEach(it => it.finish())
  const [part, cancel] = [selector, "dialog footer button:nth-last-child(2)"].map(it => {
    const box = document.querySelector(it).getBoundingClientRect()
    return { x: box.x + box.width / 2, y: box.y + box.height / 2 }
  })

  document.querySelector("dialog").style.transform = `translate(${part.x - cancel.x}px, ${part.y - cancel.y}px)`
  return part
}

async function hasChanged() {
  await new Promise(requestAnimationFrame)
  return !document.querySelector("[aria-label=Undo]").disabled
}

await withChromium(async openTab => {
  for (const [part, selector, slip] of [
    ["a cell", "#cell-0-2", 55],
    ["a strip", "#slot-2 .label", 55],
    ["a pin", "#slot-2 .pin", 0],
  ]) {
    for (const isFresh of [true, false]) {
      await test(`after Cancel, ${isFresh ? "a fresh press works" : "a second press does nothing"} on ${part}`, async () => {
        const tab = await openTab()
        await tab.send("Emulation.setDeviceMetricsOverride", { width: 1366, height: 768, deviceScaleFactor: 1, mobile: false })
        await tab.run(() => document.querySelector("[aria-label='Edit Nora Vale']").click())
        await tab.until(() => document.querySelector("dialog[open]") !== null)
        const { x, y } = await tab.run(putCancelOver, selector)
        const mouse = (type, clickCount, offset = 0) =>
          tab.send("Input.dispatchMouseEvent", { type, x: x - offset, y, clickCount, button: "left" })

        await mouse("mousePressed", 1)
        await mouse("mouseReleased", 1)
        await tab.until(() => document.querySelector("dialog[open]") === null)

        // A mouse can be set to count a double click this slowly.
        await sleep(700)
        await mouse("mousePressed", isFresh ? 1 : 2)
        for (const share of [0.2, 0.6, 1]) await mouse("mouseMoved", 0, slip * share)
        await mouse("mouseReleased", isFresh ? 1 : 2, slip)
        assert.equal(await tab.run(hasChanged), isFresh)
        await tab.close()
      })
    }
  }
})
