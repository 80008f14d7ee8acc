// The room at night, beyond the glass. It gives the eye something steady to see the roll against.
import browser
import math { tau }
import ../geometry/space { Vector, compass, skyward }
import ./brush { Pen }
import ./color { rgb }
import ./lens { Lens }
import ./light { lamp }

const night = rgb(16, 30, 48)
const table_center = Vector(13.0, -0.1, 9.0)

pub fn paint(pen: Pen, sight: Lens) {
  pen.fill_style = night.css()
  pen.fill_rect(0, 0, sight.size.x, sight.size.y)
  glow(pen, sight, Vector(0.0, 12.0, -90.0), 130.0, "30 132 136", 0.7)
  glow(pen, sight, Vector(30.0, 30.0, 110.0), 130.0, "150 78 130", 0.6)
  paint_string_lights(pen, sight)
  paint_table(pen, sight)
  glow(pen, sight, lamp, 17.0, "255 186 96", 0.75)
  if sight.sees(lamp, 1.2) {
    brush.disc(pen, sight.project(lamp), 1.2 * sight.scale_at(lamp), "#fff3d0")
  }
}

fn glow(pen: Pen, sight: Lens, center: Vector, radius: F64, channels: Str, strength: F64) {
  // It fades as it passes behind the eye, where the lens would blow it up.
  ahead = ((center - sight.eye).unit().dot(sight.forward) * 2.0 + 0.8).clamp(0.0, 1.0)
  if not sight.sees(center, radius) { return }
  brush.glow(
    pen,
    sight.project(center),
    radius * sight.scale_at(center),
    channels,
    strength * ahead,
  )
}

fn paint_string_lights(pen: Pen, sight: Lens) {
  bulbs = 84
  for i in 0..bulbs {
    angle = tau * F64(i) / F64(bulbs)
    bulb =
      table_center + compass(angle) * 75.0 + skyward * (19.0 - 14.0 * (angle * 3.5).sin().abs())
    if not sight.sees(bulb, 2.0) { continue }
    brush.disc(pen, sight.project(bulb), 1.7 * sight.scale_at(bulb), "rgb(255 200 120 / 0.1)")
    brush.disc(pen, sight.project(bulb), 0.6 * sight.scale_at(bulb), "rgb(255 220 160 / 0.5)")
  }
}

// Each plank is cut into tiles, so that it curves with the lens. The lines hide the joins.
fn paint_table(pen: Pen, sight: Lens) {
  (along, across) = (Vector { x: 2.02 }, Vector { z: 1.45 })
  for plank in -5..=5 {
    for tile in -5..=5 {
      center = table_center + Vector(F64(tile) * 4.0, 0.0, F64(plank) * 3.0)
      if not sight.sees(center, 3.0) { continue }
      corners = [
        center - along - across,
        center + along - across,
        center + along + across,
        center - along + across,
      ]
      wood = rgb(104, 68, 46).mix(night, 0.25 + 0.07 * F64(plank * 2).sin())
      outline = corners.map(corner => sight.project(corner))
      brush.polygon(pen, outline, wood.css())
      brush.line(pen, outline[1..3], 1.0, wood.css())
    }
  }
}
