// Paints the terrarium, from back to front.
import browser
import ../geometry/space { Vector }
import ./brush { Pen }
import ./color { rgb }
import ./lens { Lens }
import ./scenery { Patch }

const haze = rgb(40, 78, 84)

// Whatever would hide `focus` is painted faintly.
pub fn paint(pen: Pen, sight: Lens, patches: [Patch], focus: Vector) {
  haze_from = (focus - sight.eye).length()
  for index in back_to_front(sight, patches) {
    patch = patches[index]
    pen.global_alpha = patch.opacity * presence(patch, sight.eye, focus)
    haziness = (((patch.center - sight.eye).length() - haze_from) / 55.0).clamp(0.0, 0.4)
    fill_patch(pen, sight, patch, patch.color.mix(haze, haziness).css())
  }

  pen.global_alpha = 1
}

fn back_to_front(sight: Lens, patches: [Patch]) -> List<Int> {
  var seen = List<(F64, Int)>()
  for index, patch in patches {
    ray = patch.center - sight.eye

    // Half of a creased patch may show even when the whole is turned a little away.
    if ray.dot(patch.normal) < 0.12 * ray.length() and sight.sees(patch.center, 1.3) {
      seen.push((-ray.length(), index))
    }
  }

  seen.sort_by(entry => entry.0)
  seen.map(entry => entry.1)
}

// It's 1 for most patches, and falls for one that's in the way of `focus` or right against the eye.
fn presence(patch: Patch, eye: Vector, focus: Vector) -> F64 {
  hiding = ((patch.center - focus).dot(patch.normal) / 0.2).clamp(0.0, 1.0)
  in_line = (2.0 - patch.center.distance_to_segment(eye, focus)).clamp(0.0, 1.0)
  (1.0 - 0.85 * hiding * in_line) * ((patch.center - eye).length() * 2.0 - 1.2).clamp(0.0, 1.0)
}

// Solid patches overlap a little, or the background would show through the seams.
fn fill_patch(pen: Pen, sight: Lens, patch: Patch, style: Str) {
  middle = sight.project(patch.center)
  overlap = if patch.opacity == 1.0 { 0.9 } else { -0.5 }
  pen.begin_path()
  for corner in patch.quad.corners {
    at = sight.project(corner)
    spread = at + (at - middle).unit() * overlap
    pen.line_to(spread.x, spread.y)
  }

  pen.fill_style = style
  pen.fill()
}
