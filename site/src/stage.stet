// The canvas that the terrarium is seen and steered on.
import browser
import ./controls
import ./ending
import ./game
import ./geometry/ease { easing }
import ./geometry/plane { Point }
import ./picture/brush { Pen }
import ./picture/lens { Lens }
import ./picture/pacer { Pacer }
import ./picture/lizard
import ./picture/room
import ./picture/scene
import ./picture/sprites
import ./picture/unfolding

pub view Stage() {
  <canvas
    class="scene"
    role="img"
    aria-label="A gecko in a terrarium"
    on.mount={await animate(element)}
    on.pointerdown={controls.press(event)}
    on.pointermove={controls.drag(event)}
    on.pointerup={controls.lift(event)}
    on.pointercancel={controls.lift(event)}
    on.contextmenu={event.prevent_default()}
  ></canvas>
}

fn animate(canvas: HTMLCanvasElement) {
  pen = canvas.get_context("2d", alpha: false) else return
  var last_frame = await Window.next_frame(), pacer = Pacer()
  var margin = covered(brush.fit(canvas, pen, 1.0))
  loop {
    now = await Window.next_frame()

    // A hidden tab gets no frames, so a long gap counts as a short one.
    seconds = min(now - last_frame, 250.0) / 1000.0
    last_frame = now
    if game.is_unfolded { continue }
    pacer.record(seconds)
    size = brush.fit(canvas, pen, min(window.device_pixel_ratio, 1.0 + pacer.quality))
    game.advance(game.viewer.lens(size), now / 1000.0, seconds)
    margin = margin.mix(covered(size), easing(3.0, seconds))
    paint(pen, game.viewer.lens(size, margin: margin), now / 1000.0, pacer.quality)
  }
}

// How much of the left or the top the title takes up. The style sheet lays it out to match.
fn covered(size: Point) -> Point {
  if game.phase != :title { return Point {} }
  if size.x > size.y { Point { x: 0.33 } } else { Point { y: 0.48 } }
}

fn paint(pen: Pen, sight: Lens, time: F64, quality: F64) {
  room.paint(pen, sight)
  extras = sprites.in_play(game.walk, sight, time)
  scene.paint(pen, sight, game.patches.value, extras, game.viewer, quality)
  sprites.paint_stars(pen, sight, game.walk, time)
  lizard.paint(pen, sight, game.walk.gecko, time)

  // With less motion the strip comes at once, while the sheet is still the last ending's.
  if game.phase == :ending and not game.is_unfolded and ending.sheet is some(sheet) {
    unfolding.paint(pen, sight, sheet.value, ending.corner, game.unfolding_for)
  }
}
