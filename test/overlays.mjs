#!/usr/bin/env node
// What's laid over the tank, in windows on both sides of each of the style sheet's limits.
import assert from "node:assert/strict"
import test from "node:test"
import { mustFit, withTab } from "./chromium.mjs"

// This runs in the page.
function faultOfPrompt(mustFit) {
  const prompt = document.querySelector(".prompt"), box = prompt.getBoundingClientRect()
  if (!prompt.checkVisibility()) return mustFit ? "it's left out" : null
  if (box.left < 0 || box.top < 0 || box.right > innerWidth || box.bottom > innerHeight) return "it's cut off"
  if (prompt.scrollWidth > prompt.clientWidth || box.width < box.height) return "it's too narrow"
  const others = document.querySelectorAll(`.checklist, .tools button${mustFit ? ", .whereabouts" : ""}`)
  const under = [...others].find(other => {
    const { left, top, right, bottom } = other.getBoundingClientRect()
    return left < box.right && box.left < right && top < box.bottom && box.top < bottom
  })
  return under && `it lies on ${under.innerText.split("\n")[0]}`
}

test("the prompt is clear of the checklist and the buttons, and is shown wherever the page must fit", () => withTab(async tab => {
  await tab.open(42, 800, 600)
  await tab.click("Wake her up")
  const faults = []
  for (const [font, isTouch] of [[16, false], [16, true], [24, true]]) {
    await tab.setTouchScreen(isTouch)
    for (const width of [200, 320, 371, 568, 700, 701, 769, 960, 1280]) {
      for (const height of [162, 256, 320, 381, 500, 501, 568, 799, 800]) {
        await tab.resize(width, height, font)
        const fault = await tab.run(faultOfPrompt, mustFit(width, height, font))
        if (fault) faults.push(`at ${width} by ${height}, with a font of ${font}, ${fault}`)
      }
    }
  }

  assert.deepEqual(faults, [])
}))

// This runs in the page. The checklist is a button on a small screen, and the gaps between the tools
// are too narrow to aim at.
function whatStopsSteering() {
  const hit = new Set()
  for (let x = 2; x < innerWidth; x += 6) {
    for (let y = 2; y < innerHeight; y += 6) hit.add(document.elementFromPoint(x, y))
  }

  return [...hit].filter(element => !element.closest(".scene, button, .checklist, .tools"))
    .map(element => element.className || element.innerText)
}

test("a press anywhere but on a button reaches the tank, whatever the page is saying", () => withTab(async tab => {
  for (const [width, height] of [[568, 320], [320, 568], [960, 540]]) {
    await tab.open(42, width, height)
    await tab.click("Wake her up")
    assert.deepEqual(await tab.run(whatStopsSteering), [])
    await tab.click("Let her lead")
    await tab.run(async () => { while (!document.querySelector(".found")) await play(1) })

    // The notice lasts for two real seconds, so a slow machine has to finish painting first.
    await tab.run(() => settle().then(() => button("Pounce").click()))
    assert.ok(await tab.shows("Nothing to pounce on") && await tab.shows("A cricket is"))
    assert.deepEqual(await tab.run(whatStopsSteering), [])
  }
}))
