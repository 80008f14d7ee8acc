// Paints the terrarium, from back to front.
import browser
import ../geometry/space { Vector }
import ./brush { Pen }
import ./camera { Camera }
import ./color { rgb }
import ./lens { Lens }
import ./scenery { Patch }
import ./sprites { Sprite }
import ./texture { Marks }

// A patch or a sprite, by its position in its list.
data Layer { distance: F64, index: Int, is_sprite: Bool = false }

// Whatever would hide her is painted faintly. At a `quality` under 1, only the nearer patches
// get their marks.
pub fn paint(
  pen: Pen,
  sight: Lens,
  patches: [Patch],
  extras: [Sprite],
  viewer: Camera,
  quality: F64,
) {
  for layer in back_to_front(sight, patches, extras) {
    if layer.is_sprite {
      sprites.paint(pen, sight, extras[layer.index])
      continue
    }

    patch = patches[layer.index]
    strength = presence(patch, sight.eye, viewer)
    pen.global_alpha = patch.opacity * strength
    fill_patch(pen, sight, patch)

    // Marks fade away before they get too small to make out.
    scale = sight.scale_at(patch.center)
    detail = ((scale - 55.0 + 25.0 * quality) / 22.0).clamp(0.0, 1.0)
    if detail == 0.0 { continue }
    for marks in patch.marks { stroke_marks(pen, sight, marks, scale, strength * detail) }
  }

  pen.global_alpha = 1
}

fn back_to_front(sight: Lens, patches: [Patch], extras: [Sprite]) -> List<Layer> {
  var layers = List<Layer>()
  for index, patch in patches {
    ray = patch.center - sight.eye

    // Half of a creased patch may show even when the whole is turned a little away.
    leeway = if patch.opacity == 1.0 { 0.2 * ray.length() } else { 0.0 }
    if ray.dot(patch.normal) < leeway and sight.sees(patch.center, 1.5) {
      layers.push(Layer { distance: ray.length(), index })
    }
  }

  // A sprite is brought forward a little, so that the patch under it doesn't cover it.
  for index, sprite in extras {
    size = if sprite.look is :cricket(figure) { max(figure.size, 1.0) } else { 1.0 }
    distance = (sprite.position - sight.eye).length() - 0.8 * size
    if distance <= 0.0 or not sight.sees(sprite.position, size) { continue }

    // That mustn't bring a cricket through a leaf or a wall.
    if sprite.look is :cricket(_)
        and layers.any(layer => layer.hides(patches, sight.eye, sprite.position, distance)) {
      continue
    }

    layers.push(Layer { distance, index, is_sprite: true })
  }

  layers.sort_by(layer => -layer.distance)
  layers
}

// Whether it's a solid in front of this point, that's painted before what's at this distance.
fn Layer.hides(self, patches: [Patch], eye: Vector, point: Vector, distance: F64) -> Bool {
  // No corner is 2 cells from the center of its patch.
  if @is_sprite or not (distance <= @distance < (point - eye).length() + 2.0) { return false }
  patch = patches[@index]
  patch.opacity == 1.0
    and patch.center.distance_to_segment(eye, point) < 2.0
    and patch.quad.blocks(eye, point)
}

// It's 1 for most patches, and falls for one that hides her or is right against the eye.
fn presence(patch: Patch, eye: Vector, viewer: Camera) -> F64 {
  focus = viewer.focus
  var hiding = ((patch.center - focus).dot(patch.normal) / 0.2).clamp(0.0, 1.0)

  // A hollow's walls can't hide her from an eye that's in there with her, or looks in at its end.
  if viewer.den is some(den) and patch.material == den.material {
    hiding *= 1.0 - den.holds(eye) * den.holds(focus)
  }

  clear_of_eye = ((patch.center - eye).length() * 2.5 - 1.0).clamp(0.0, 1.0)
  if hiding == 0.0 { return clear_of_eye }

  // She can be seen through glass, so that fades only as the eye goes through it.
  if patch.material == :glass {
    return ((eye - patch.center).dot(patch.normal) * 2.0).clamp(0.0, 1.0)
  }

  in_line = (2.0 - patch.center.distance_to_segment(eye, focus)).clamp(0.0, 1.0)
  (1.0 - 0.85 * hiding * in_line) * clear_of_eye
}

// Solid patches overlap a little, or the background would show through the seams.
fn fill_patch(pen: Pen, sight: Lens, patch: Patch) {
  middle = sight.project(patch.center)
  overlap = if patch.opacity == 1.0 { 0.9 } else { -0.5 }
  pen.begin_path()
  for corner in patch.quad.corners {
    at = sight.project(corner)
    spread = at + (at - middle).unit() * overlap
    pen.line_to(spread.x, spread.y)
  }

  pen.fill_style = patch.color
  pen.fill()
}

fn stroke_marks(pen: Pen, sight: Lens, marks: Marks, scale: F64, strength: F64) {
  pen.begin_path()
  for stroke in marks.strokes {
    (from, to) = (sight.project(stroke.0), sight.project(stroke.1))
    pen.move_to(from.x, from.y)
    pen.line_to(to.x, to.y)
  }

  pen.global_alpha = marks.opacity * strength
  pen.line_width = marks.width * min(scale, 200.0)
  pen.stroke_style = marks.color
  pen.stroke()
}
