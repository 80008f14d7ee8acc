import browser
import ./geometry/space { Vector }
import ./picture/brush
import ./picture/lens { Lens }
import ./picture/scene
import ./picture/scenery
import ./terrarium/world { World }

fn show(canvas: HTMLCanvasElement) {
  pen = canvas.get_context("2d") else return
  size = brush.fit(canvas, pen, 1.0)
  (focus, forward, right) =
    (Vector(13.0, 7.0, 9.0), Vector(0.0, -0.3, -1.0).unit(), Vector { x: 1.0 })
  sight = Lens {
    eye: focus - forward * 44.0,
    right,
    up: right.cross(forward),
    forward,
    size,
    middle: size / 2.0,
    focal_length: size.y * 1.8,
  }

  scene.paint(pen, sight, scenery.patches(World(1)), focus)
}

view Page() {
  <main>
    <canvas class="scene" role="img" aria-label="The terrarium" on.mount={show(element)}></canvas>
  </main>
}
