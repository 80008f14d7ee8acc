#!/usr/bin/env node
// A high-contrast theme replaces the page's colors with its own.
import assert from "node:assert/strict"
import test from "node:test"
import { withTab } from "./chromium.mjs"

// A theme is "dark", "light", or null for none.
async function setTheme(tab, theme) {
  const features = [
    { name: "forced-colors", value: theme ? "active" : "none" },
    { name: "prefers-color-scheme", value: theme ?? "light" },
  ]
  await tab.send("Emulation.setEmulatedMedia", { features })
  await tab.run(async () => {
    await settle()
    for (const animation of document.getAnimations()) animation.finish()
  })
}

// What's on the screen this many pixels in from the middle of the left edge of each match.
async function colorsOf(tab, selector, inset) {
  return tab.run(async (base64, selector, inset) => {
    const bytes = Uint8Array.from(atob(base64), c => c.charCodeAt())
    const pen = new OffscreenCanvas(innerWidth, innerHeight).getContext("2d")
    pen.drawImage(await createImageBitmap(new Blob([bytes])), 0, 0)
    return [...document.querySelectorAll(selector)].map(element => {
      const { left, top, height } = element.getBoundingClientRect()
      return [...pen.getImageData(left + inset, top + height / 2, 1, 1).data.slice(0, 3)]
    })
  }, await tab.screenshot(), selector, inset)
}

// WCAG's ratio, which has to be 3 for a state to be told from another.
function contrast(...colors) {
  const linear = level => ((level / 255 + 0.055) / 1.055) ** 2.4
  const lights = colors.map(([r, g, b]) => 0.2126 * linear(r) + 0.7152 * linear(g) + 0.0722 * linear(b) + 0.05)
  return Math.max(...lights) / Math.min(...lights)
}

// She leads until the page says this of a cricket, with Pounce lit or not.
async function leadUntil(tab, mood, isLit) {
  await tab.run(async (mood, isLit) => {
    while (!document.querySelector(`.cricket-news.${mood}`) || button("Pounce").matches(".lit") !== isLit) {
      if (button("Let her lead").ariaPressed === "false") button("Let her lead").click()
      await play(1)
    }
  }, mood, isLit)
  await tab.dismissNotices()
}

const dotOf = async tab => (await colorsOf(tab, ".cricket-news", 20))[0]

// At four frames a second, she leads past the cricket in tank 4 without its coming in reach.
test("with forced colors, Pounce lights up, and the dot is green and then red", () => withTab(async tab => {
  await tab.open(57, 800, 600)
  await tab.click("Wake her up")
  await leadUntil(tab, "feeding", true)
  for (const theme of ["dark", "light"]) {
    await setTheme(tab, theme)
    const [pounce, taste] = await colorsOf(tab, ".tools button", 5), [r, g, b] = await dotOf(tab)
    assert.ok(contrast(pounce, taste) >= 3, `in a ${theme} theme, it's ${pounce} beside ${taste}`)
    assert.ok(g > r + 80 && g > b + 80, `in a ${theme} theme, the dot is ${[r, g, b]}`)
  }

  await leadUntil(tab, "watching", false)
  for (const theme of ["dark", "light"]) {
    await setTheme(tab, theme)
    const [pounce, taste] = await colorsOf(tab, ".tools button", 5), [r, g, b] = await dotOf(tab)
    assert.ok(contrast(pounce, taste) < 1.3, `in a ${theme} theme, it's ${pounce} beside ${taste}`)
    assert.ok(r > g + 80 && r > b + 80, `in a ${theme} theme, the dot is ${[r, g, b]}`)
  }
}))

// This runs in the page. A main button's color says nothing that its name doesn't.
function coloredThings() {
  return [...document.querySelectorAll("main *:not(.primary)")].flatMap(element => ["", "::before", "::after"]
    .filter(part => {
      const levels = getComputedStyle(element, part).backgroundColor.match(/[\d.]+/g).slice(0, 3)
      return Math.max(...levels) - Math.min(...levels) > 40
    })
    .map(part => element.innerText + part))
}

test("whatever the page tells by a color still has one, in any theme", () => withTab(async tab => {
  await tab.open(57, 800, 600)
  await tab.click("Wake her up")
  const lost = new Set()
  for (const goOn of [
    () => leadUntil(tab, "about_to_look_up", false),
    () => leadUntil(tab, "watching", false),
    () => leadUntil(tab, "feeding", true),
    () => tab.click("Whole tank"),
    () => tab.click("Unfold").then(() => tab.play(28)),
  ]) {
    await goOn()
    await setTheme(tab, null)
    const colored = await tab.run(coloredThings)
    assert.ok(colored.length > 0)
    for (const theme of ["dark", "light"]) {
      await setTheme(tab, theme)
      const kept = await tab.run(coloredThings)
      for (const thing of colored) if (!kept.includes(thing)) lost.add(thing)
    }
  }

  assert.deepEqual([...lost], [])
}))

test("the checklist's stars and ticks stand out from it, in any theme", () => withTab(async tab => {
  await tab.open(57, 800, 600)
  await tab.click("Wake her up")
  await leadUntil(tab, "feeding", true)
  for (const theme of ["dark", "light"]) {
    await setTheme(tab, theme)
    const [panel] = await colorsOf(tab, ".checklist", 5)
    const marks = await tab.run(() => [...document.querySelectorAll(".checklist li svg")]
      .map(mark => getComputedStyle(mark).color.match(/\d+/g)))
    assert.deepEqual(marks.map(mark => contrast(mark, panel) >= 3), Array(5).fill(true), theme)
  }
}))
