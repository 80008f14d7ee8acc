#!/usr/bin/env node
// The strip, and its file, in small windows and with large fonts.
import assert from "node:assert/strict"
import test from "node:test"
import { mustFit, withTab } from "./chromium.mjs"
import { assertWhole, finishTank42, isStripWhole, save } from "./pictures.mjs"

// This runs in the page. It names what can't be brought wholly into view and pressed, by scrolling
// only what a player can.
function outOfReach() {
  const parts = [...document.querySelectorAll(".ending :is(#strip, dl div, ol, button)")]
  if (parts.length !== 12) throw new Error(`there are ${parts.length} parts`)
  return parts.filter(part => {
    part.scrollIntoView({ block: "center", inline: "center" })
    for (let outer = part.parentElement; outer; outer = outer.parentElement) {
      const isHidden = getComputedStyle(outer).overflow.includes("hidden")
      if (isHidden && (outer.scrollTop || outer.scrollLeft)) return true
    }

    const { left, top, right, bottom, width, height } = part.getBoundingClientRect()
    return Math.min(width, height) < 12
      || left < -1 || top < -1 || right > innerWidth + 1 || bottom > innerHeight + 1
      || !part.contains(document.elementFromPoint(left + width / 2, top + height / 2))
  }).map(part => part.ariaLabel ?? part.innerText)
}

async function assertRoomForStrip(tab, where) {
  const { width, height } = await tab.run(() => strip.getBoundingClientRect().toJSON())
  assert.ok(width >= 120 && height >= 120, `at ${where}, the strip is ${width} by ${height}`)
  assert.deepEqual(await tab.run(outOfReach), [], `at ${where}`)
}

test("at a high zoom or with a large font, the strip can be seen, and saved", () => withTab(async tab => {
  await finishTank42(tab, 320, 180)
  for (const window of [[320, 180], [341, 162], [320, 568, 24], [568, 320, 24]]) {
    await tab.resize(...window)
    await assertRoomForStrip(tab, window)
    assert.ok(await isStripWhole(tab))
    assertWhole(await save(tab))
  }
}))

test("in any window the strip has room and all can be reached, with no scrolling where the page must fit", () => withTab(async tab => {
  await finishTank42(tab, 320, 180)
  for (const [font, isTouch] of [[16, false], [16, true], [32, true]]) {
    await tab.setTouchScreen(isTouch)
    for (const width of [240, 320, 568, 761, 1920]) {
      for (const height of [130, 320, 501, 568]) {
        const where = `${width} by ${height}, with a font of ${font}`
        await tab.resize(width, height, font)
        await assertRoomForStrip(tab, where)
        const scrolls = await tab.run(() => {
          const screen = document.querySelector(".ending")
          return screen.scrollHeight > screen.clientHeight || screen.scrollWidth > screen.clientWidth
        })
        assert.ok(!(scrolls && mustFit(width, height, font)), `at ${where}, it scrolls`)
      }
    }
  }
}))
