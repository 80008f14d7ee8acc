#!/usr/bin/env node
// A page test has only a US keyboard.
import assert from "node:assert/strict"
import test from "node:test"
import { withTab } from "./chromium.mjs"

// `code` is the key's place, and `key` is what it types. It's held for so many frames.
async function press(tab, code, key, { shift = false, frames = 0 } = {}) {
  const event = { code, key, modifiers: shift ? 8 : 0 }
  await tab.send("Input.dispatchKeyEvent", { type: "keyDown", ...event })
  await tab.play(frames)
  await tab.send("Input.dispatchKeyEvent", { type: "keyUp", ...event })
}

// What shortcuts have done since she woke, as far as the page shows it.
function effects(tab) {
  return tab.run(() => Object.entries({
    pounce: document.body.innerText.includes("Nothing to pounce on"),
    lead: button("Let her lead")?.ariaPressed === "true",
    view: button("Whole tank")?.ariaPressed === "true",
    unfold: document.querySelector(".ending"),
    help: document.querySelector("dialog[open]"),
  }).filter(([, isSo]) => isSo).map(([name]) => name).join(" "))
}

async function wake(tab) {
  await tab.open(42, 600, 400)
  await tab.click("Wake her up")
}

async function effectOf(tab, ...key) {
  await wake(tab)
  await press(tab, ...key)
  return effects(tab)
}

test("the key in P's place pounces in Russian, Greek and Hebrew", () => withTab(async tab => {
  for (const key of ["з", "π", "פ"]) assert.equal(await effectOf(tab, "KeyP", key), "pounce", key)
  assert.equal(await effectOf(tab, "KeyP", "З", { shift: true }), "pounce")
}))

test("in Russian, the keys in the places of T, L, V and U act as those do", () => withTab(async tab => {
  assert.equal(await effectOf(tab, "KeyL", "д"), "lead")
  assert.equal(await effectOf(tab, "KeyV", "м"), "view")
  assert.equal(await effectOf(tab, "KeyU", "г"), "unfold")

  // The scent shows only in the tank.
  const sceneAfter = async (code, key) => {
    await effectOf(tab, code, key)
    await tab.play(4)
    return tab.run(() => document.querySelector(".scene").toDataURL())
  }

  const tasted = await sceneAfter("KeyT", "t")
  assert.ok(await sceneAfter("KeyT", "е") === tasted && await sceneAfter("KeyY", "н") !== tasted)
}))

test("no shortcut acts on the title, in Help or behind the strip", () => withTab(async tab => {
  const pressAll = async () => {
    for (const [letter, key] of ["Pз", "Tе", "Lд", "Vм", "Uг"]) await press(tab, `Key${letter}`, key)
  }

  await tab.open(42, 600, 400)
  await pressAll()
  await tab.click("Wake her up")
  assert.equal(await effects(tab), "")

  await tab.click("Help")
  await pressAll()

  // The focus is lost like this when a notice over the help is dismissed.
  await tab.run(() => document.activeElement.blur())
  await pressAll()
  assert.equal(await effects(tab), "help")
  await tab.click("Back to the tank")

  await tab.click("Unfold")
  await tab.play(28)
  await pressAll()
  await tab.click("Keep walking")
  assert.equal(await effects(tab), "")
}))

test("a key that types a Latin letter goes by that, unless it's a walking key", () => withTab(async tab => {
  // These are Dvorak's, and then Neo's.
  assert.equal(await effectOf(tab, "KeyP", "l"), "lead")
  assert.equal(await effectOf(tab, "KeyW", "v", { frames: 8 }), "")
  assert.equal(await tab.shows("where she should go"), false, "she has walked, so the prompt has gone")
}))
