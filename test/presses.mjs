#!/usr/bin/env node
// A page test can't take the focus from the window, hold the right mouse button, or turn the wheel
// with Ctrl.
import assert from "node:assert/strict"
import test from "node:test"
import { withTab } from "./chromium.mjs"

async function wake(tab) {
  await tab.open(42, 800, 520)
  await tab.click("Wake her up")
}

// The faces walked, how many were upside down, the footprints and the crickets.
async function figures(tab) {
  await tab.click("Unfold")
  await tab.play(28)
  return tab.run(() => [...document.querySelectorAll(".ending dd")].map(figure => Number(figure.innerText)))
}

const sendW = (tab, type) => tab.send("Input.dispatchKeyEvent", { type, code: "KeyW", key: "w" })

test("a key that's held as the window loses the focus counts as let go", () => withTab(async tab => {
  const figuresAfter = async interruption => {
    await wake(tab)
    await sendW(tab, "keyDown")
    await tab.play(4)
    await interruption()
    await tab.play(20)
    return figures(tab)
  }

  const letGo = await figuresAfter(() => sendW(tab, "keyUp"))
  assert.ok(letGo[0] > 1)
  assert.deepEqual(await figuresAfter(() => tab.run(() => dispatchEvent(new FocusEvent("blur")))), letGo)
}))

async function holdMouse(tab, button, { x, y }, frames) {
  await tab.send("Input.dispatchMouseEvent", { type: "mousePressed", button, x, y, clickCount: 1 })
  await tab.play(frames)
  await tab.send("Input.dispatchMouseEvent", { type: "mouseReleased", button, x, y, clickCount: 1 })
}

test("the right mouse button neither steers nor pounces, where the left does both", () => withTab(async tab => {
  const effectsOf = async mouseButton => {
    await wake(tab)
    await holdMouse(tab, mouseButton, { x: 400, y: 150 }, 6)
    const { x, y } = await tab.run(() => button("Pounce").getBoundingClientRect().toJSON())
    await holdMouse(tab, mouseButton, { x: x + 20, y: y + 20 }, 0)
    const notices = await tab.run(() => document.querySelectorAll(".toast").length)
    const [faces, , footprints] = await figures(tab)
    return { notices, faces, footprints }
  }

  assert.deepEqual(await effectsOf("right"), { notices: 0, faces: 1, footprints: 0 })
  const left = await effectsOf("left")
  assert.ok(left.notices === 1 && left.faces > 1 && left.footprints > 0, JSON.stringify(left))
}))

test("with Ctrl held, the wheel zooms the strip on a screen that has to scroll", () => withTab(async tab => {
  await wake(tab)
  await figures(tab)
  await tab.resize(341, 162)
  await tab.run(() => strip.scrollIntoView({ block: "center" }))
  const measure = () => tab.run(() => ({
    box: strip.getBoundingClientRect().toJSON(),
    scrolled: document.querySelector(".ending").scrollTop,
  }))

  const before = await measure(), { x, y, width, height } = before.box
  assert.ok(before.scrolled > 0, "there's room to scroll up")
  const ctrl = 2, wheel = { x: x + width / 2, y: y + height / 2, deltaX: 0, deltaY: -40, modifiers: ctrl }
  await tab.send("Input.dispatchMouseEvent", { type: "mouseWheel", ...wheel })
  await tab.until("the strip has grown", async () => {
    await tab.play(1)
    return (await measure()).box.width > width
  })
  await tab.run(() => settle())
  assert.equal((await measure()).scrolled, before.scrolled)
}))
