#!/usr/bin/env node
// A picture that counts as saved shows her whole walk.
import assert from "node:assert/strict"
import test from "node:test"
import { withTab } from "./chromium.mjs"
import { asksBeforeLeaving, assertWhole, finishTank42, save } from "./pictures.mjs"

// A restart of the graphics can't be timed this finely, so here each step of making the file is made
// to go wrong, and the page isn't told.
test("wherever saving goes wrong, there's no file, the page says so, and it still asks", () => withTab(async tab => {
  await finishTank42(tab, 900, 600)
  await tab.run(() => {
    const { toBlob } = HTMLCanvasElement.prototype, { createImageBitmap } = window
    HTMLCanvasElement.prototype.toBlob = function (done, type) {
      const pen = this.getContext("2d")
      if (fault === "wiped" || fault === "all white") pen.reset()
      if (fault === "all white") Object.assign(pen, { fillStyle: "white" }).fillRect(0, 0, 1e4, 1e4)
      if (fault === "no file") return done(null)
      toBlob.call(this, file => done(fault === "cut short" ? file.slice(0, 20) : file), type)
    }

    window.createImageBitmap = (...values) =>
      fault === "unreadable" ? Promise.reject(new DOMException("lost")) : createImageBitmap(...values)
  })
  for (const fault of ["wiped", "all white", "no file", "cut short", "unreadable"]) {
    await tab.run(fault => window.fault = fault, fault)
    assert.equal(await save(tab), null, fault)
    assert.equal(await asksBeforeLeaving(tab), true, fault)
    await tab.dismissNotices()
  }

  await tab.run(() => window.fault = null)
  assertWhole(await save(tab))
  assert.equal(await asksBeforeLeaving(tab), false)
  assert.equal(tab.downloads.length, 1)
}))

test("whatever the window's shape, the file has the whole walk, and is at least 1,000 each way", () => withTab(async tab => {
  await finishTank42(tab, 900, 600)
  for (const window of [[1920, 500], [3840, 200], [320, 2400], [100, 100], [3840, 2160]]) {
    await tab.resize(...window)
    assertWhole(await save(tab))
  }
}))
