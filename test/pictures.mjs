// Reads the strip and the saved file back, pixel by pixel.
import assert from "node:assert/strict"

// What a picture of tank 42 shows, once she has led to all five.
const wholeWalk = {
  faces: 103,
  names: ["Behind the bark", "In the coconut", "In the hollow log", "Under a leaf", "Under the ledge"],
}

// This runs in the page. It notes where the latest picture's tiles and words were sent, which tells
// `contents` where to look.
function watchPainting() {
  let corners = []
  const watchers = {
    fillRect: () => window.painted = { tiles: [], words: [] },
    beginPath: () => corners = [],
    lineTo: (onCanvas, x, y) => corners.push(onCanvas(x, y)),
    fill: () => corners.length === 4 && painted.tiles.push(corners),
    fillText: (onCanvas, text, x, y) => painted.words.push({ text, at: onCanvas(x, y) }),
  }
  for (const [name, watch] of Object.entries(watchers)) {
    const paint = CanvasRenderingContext2D.prototype[name]
    CanvasRenderingContext2D.prototype[name] = function (...values) {
      if (this.canvas.className !== "scene") {
        watch((x, y) => this.getTransform().transformPoint({ x, y }), ...values)
      }

      return paint.apply(this, values)
    }
  }
}

// This runs in the page. A tile counts if it's all in the picture, and has paint in its middle.
async function contents(base64) {
  const bitmap = await createImageBitmap(new Blob([Uint8Array.from(atob(base64), c => c.charCodeAt())]))
  const { width, height } = bitmap
  const pen = new OffscreenCanvas(width, height).getContext("2d", { willReadFrequently: true })
  pen.drawImage(bitmap, 0, 0)
  const { data } = pen.getImageData(0, 0, width, height)
  const isInside = ({ x, y }) => 0 <= x && x < width && 0 <= y && y < height
  const isRedUnder = (level, { x, y }) => {
    const at = 4 * (Math.floor(y) * width + Math.floor(x))
    return isInside({ x, y }) && data[at + 3] === 255 && data[at] < level
  }

  // The paper's red is 246, and a star's is 255, so this looks a little way to each corner.
  const hasPaint = corners => {
    const middle = axis => corners.reduce((sum, corner) => sum + corner[axis], 0) / 4
    return corners.some(({ x, y }) => isRedUnder(240, {
      x: (x + middle("x")) / 2,
      y: (y + middle("y")) / 2,
    }))
  }

  const hasInk = ({ x, y }) => [...Array(60).keys()].some(i => isRedUnder(110, { x: x + i - 30, y }))
  return {
    width,
    height,
    faces: painted.tiles.filter(corners => corners.every(isInside) && hasPaint(corners)).length,
    names: painted.words.filter(({ text, at }) => isNaN(text) && hasInk(at)).map(({ text }) => text).sort(),
  }
}

export async function openTank42(tab, width, height) {
  await tab.open(42, width, height)
  await tab.run(watchPainting)
}

export async function finishTank42(tab, width, height) {
  await openTank42(tab, width, height)
  await tab.leadToAllFive()
  await tab.play(20)
  assert.ok(await tab.shows("Every hiding place, found"))

  // They go by the real clock, so in real play they'd have gone by now.
  await tab.dismissNotices()
}

export async function isStripWhole(tab) {
  const address = await tab.run(() => document.querySelector("#strip").toDataURL())
  if (address === "data:,") return false
  const { faces, names } = await tab.run(contents, address.split(",")[1])
  return faces === wholeWalk.faces && `${names}` === `${wholeWalk.names}`
}

// Presses "Save the picture". Gives what the file has, or null if the page says that it has none.
export async function save(tab) {
  const earlier = tab.downloads.length
  const hasFile = () => tab.downloads.length > earlier
  await tab.click("Save the picture")
  await tab.until("there's a file or a notice", () => hasFile() || tab.shows("couldn't make the picture"))
  return hasFile() ? tab.run(contents, tab.downloads.at(-1)) : null
}

export function assertWhole(file) {
  assert.deepEqual({ faces: file?.faces, names: file?.names }, wholeWalk)
  assert.ok(Math.min(file.width, file.height) >= 1000, `the file is ${file.width} by ${file.height}`)
}

// If it asks, she stays.
export async function asksBeforeLeaving(tab) {
  await tab.click("Another terrarium")
  const asks = await tab.shows("Leave this terrarium?")
  assert.equal(await tab.shows("Wake her up"), !asks)
  if (asks) await tab.click("Stay")
  return asks
}
