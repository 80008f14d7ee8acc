// The ending: her faces light up in the tank, then peel off one by one and land on the paper.
import browser
import ../geometry/ease { smoothly }
import ../geometry/plane { Point }
import ./brush { Pen }
import ./lens { Lens }
import ./plate { Plate, paper, wash }
import ./color

// In seconds.
const lighting_up = 2.6
const peeling = 2.4
const flight = 1.1
pub const duration = lighting_up + peeling + flight

// `corner` is where the plate's page is on this canvas.
pub fn paint(pen: Pen, sight: Lens, sheet: Plate, corner: Point, seconds: F64) {
  pen.global_alpha = smoothly((seconds - lighting_up - 0.6) / peeling)
  pen.fill_style = paper.css()
  pen.fill_rect(0, 0, sight.size.x, sight.size.y)
  pen.global_alpha = 1

  count = sheet.tiles.size
  flown = List.filled_by(
    count,
    i => smoothly((seconds - lighting_up - peeling * F64(i) / F64(count)) / flight),
  )
  landed = flown.count(share => share == 1.0)
  pen.translate(corner.x, corner.y)
  sheet.paint(pen, landed)
  for i in landed..(F64(count) * (seconds - 0.8) / 1.5).to_int_clamped(0, count) {
    facet = sheet.walk.world.value.facet(sheet.tiles[i].face)
    if not sight.sees(facet.quad.center(), 9.0) { continue }
    flat = sheet.corners(sheet.tiles[i])
    corners =
      List.filled_by(4, k => (sight.project(facet.quad.corners[k]) - corner).mix(flat[k], flown[i]))
    brush.polygon(pen, corners, color.rgb(255, 214, 120).mix(wash(facet.material), flown[i]).css())
    brush.ring(pen, corners, 1.0, "#8a5a1c")
  }

  pen.translate(-corner.x, -corner.y)
}
