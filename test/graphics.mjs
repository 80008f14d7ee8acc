#!/usr/bin/env node
// A restart of the browser's graphics wipes every canvas.
import assert from "node:assert/strict"
import test from "node:test"
import { withTab } from "./chromium.mjs"
import { asksBeforeLeaving, assertWhole, finishTank42, isStripWhole, openTank42, save } from "./pictures.mjs"

// It returns once the page has heard of the loss, which is half a second before it's made good.
async function restartGraphics(tab) {
  await tab.run(() => {
    const scene = document.querySelector(".scene")
    window.lost = new Promise(resolve => scene.addEventListener("contextlost", resolve))
    window.restored = new Promise(resolve => scene.addEventListener("contextrestored", resolve))
  })
  await tab.send("Browser.crashGpuProcess")
  await tab.run(async () => void await lost)
}

const recover = tab => tab.run(async () => void await restored)

test("after the graphics restart, the strip comes back by itself, and can be saved", () => withTab(async tab => {
  await finishTank42(tab, 900, 600)
  const before = await tab.screenshot()
  await restartGraphics(tab)
  await recover(tab)
  await tab.until("the strip is back", async () => await tab.screenshot() === before)
  assertWhole(await save(tab))
  assert.equal(await asksBeforeLeaving(tab), false)
}))

test("saving before the graphics have recovered gives the whole walk, or no file and a question", () => withTab(async tab => {
  await finishTank42(tab, 900, 600)
  await restartGraphics(tab)
  const file = await save(tab)
  if (file) assertWhole(file)
  assert.equal(await asksBeforeLeaving(tab), !file)
  assert.equal(tab.downloads.length, file ? 1 : 0)
}))

test("whenever the graphics restart, the strip comes back", () => withTab(async tab => {
  await openTank42(tab, 900, 600)
  await tab.leadToAllFive()
  const moments = {
    "while the tiles fly": () => tab.play(20),
    "as the window is resized": () => tab.resize(700, 500),
    "while it's zoomed": () => tab.click("Zoom in"),
    "just before it's unfolded again": async () => {
      await tab.click("Keep walking")
      await tab.click("Unfold")
      await tab.play(28)
    },
  }
  for (const [moment, meanwhile] of Object.entries(moments)) {
    await restartGraphics(tab)
    await meanwhile()
    await recover(tab)
    await tab.until(`the strip is back, after a restart ${moment}`, () => isStripWhole(tab))
  }
}))
