// The picture of her walk, as a file to keep.
import browser
import ../geometry/plane { Point }
import ../play/hunt { Hunt }
import ./color { rgb }
import ./plate { paper }

// A page that's more oblong than this would have under 1,000 pixels on its short side.
const most_oblong = 3.8

// It's painted afresh, so it doesn't matter what has become of the strip on the screen. That has
// the size `shown`.
pub fn make(walk: Hunt, shown: Point, name: Str) -> File? {
  canvas = document.create_element("canvas")
  page = Point(max(shown.x, shown.y / most_oblong), max(shown.y, shown.x / most_oblong))
  _ = try plate.paint_page(walk, page, canvas)
  File([try await canvas.blob("image/png")], name)
}

// The paper is painted first and a wipe takes everything, so a file that has its paper has it all.
pub fn is_painted(file: File) -> Bool {
  corner = await window.create_image_bitmap(file, 0, 0, 1, 1) catch _ { return false }
  pen = OffscreenCanvas(1, 1).get_context("2d") else return false
  pen.draw_image(corner, 0, 0)
  [red, green, blue, _] = pen.get_image_data(0, 0, 1, 1).data.list() else return false

  // Some browsers add a little noise to what's read from a canvas, and others make it all white.
  off = rgb(red, green, blue) - paper
  off.red.abs() + off.green.abs() + off.blue.abs() < 12.0
}
