// The canvas that the terrarium is seen and steered on.
import browser
import ./controls
import ./game
import ./picture/brush
import ./picture/lizard
import ./picture/room
import ./picture/scene
import ./picture/sprites

pub view Stage() {
  <canvas
    class="scene"
    role="img"
    aria-label="A gecko in a terrarium"
    on.mount={await animate(element)}
    on.pointerdown={controls.press(event)}
    on.pointermove={controls.drag(event)}
    on.pointerup={controls.lift(event)}
    on.pointercancel={controls.lift(event)}
  ></canvas>
}

fn animate(canvas: HTMLCanvasElement) {
  pen = canvas.get_context("2d") else return
  var last_frame = await Window.next_frame()
  loop {
    now = await Window.next_frame()
    size = brush.fit(canvas, pen, min(window.device_pixel_ratio, 2.0))

    // A hidden tab gets no frames, so a long gap counts as a short one.
    game.advance(game.viewer.lens(size), min(now - last_frame, 250.0) / 1000.0)
    last_frame = now
    sight = game.viewer.lens(size)
    room.paint(pen, sight)
    extras = sprites.in_play(game.walk, sight.eye, now / 1000.0)
    scene.paint(pen, sight, game.patches.value, extras, game.viewer.focus)
    lizard.paint(pen, sight, game.walk.gecko, now / 1000.0)
  }
}
