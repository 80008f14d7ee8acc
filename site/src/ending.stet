// The last screen: the strip, what it says in words, and what to do next.
import browser
import extra/zoomable { Zoomable }
import widgets/toasts
import ./game
import ./geometry/plane { Point }
import ./picture/brush
import ./picture/plate { Plate, paper, wash }
import ./strip/stretches

// The stage flies the tiles to this plate, whose top left corner is at `corner` in the window.
pub var sheet: Frozen<Plate>? = none
pub var corner = Point {}

// The plate has about this many pixels along its diagonal, so that it's sharp when zoomed or saved.
const plate_pixels = 4000.0

fn keep_painted(canvas: HTMLCanvasElement) {
  repaint(canvas)
  ResizeObserver(_ => repaint(canvas)).observe(canvas)
}

fn repaint(canvas: HTMLCanvasElement) {
  pen = canvas.get_context("2d") else return
  size = Point(F64(max(canvas.client_width, 1)), F64(max(canvas.client_height, 1)))
  _ = brush.fit(canvas, pen, plate_pixels / size.length())
  fitted = Plate(game.walk, size)
  pen.fill_style = paper.css()
  pen.fill_rect(0, 0, size.x, size.y)
  fitted.paint(pen, fitted.tiles.size)
  box = canvas.get_bounding_client_rect()
  @corner = Point(box.left, box.top)
  @sheet = Frozen.of(fitted)
}

fn save_picture() {
  // The game may go on while the picture is being made.
  (shown, is_whole) = (game.progress(), game.walk.has_found_all())
  canvas = document.element("canvas#strip")
  picture = await canvas.blob("image/png") else {
    toasts.show("This browser couldn't make the picture.", kind: :error)
    return
  }

  Files.download(File([picture], "gecko-walk-{shown.seed}.png"))
  if is_whole { game.note_saved(shown) }
}

pub view Ending() {
  live facets = game.walk.gecko.trail.faces.map(face => game.walk.world.value.facet(face))

  <section class="ending light" class.shown={game.is_unfolded}>
    <header>
      <div>
        <p class="eyebrow">"Terrarium no. {game.seed}"</p>
        <h1>
          if game.walk.is_over() {
            "Every hiding place, and every cricket"
          } else if game.walk.has_found_all() {
            "Every hiding place, found"
          } else {
            "Her walk so far"
          }
        </h1>
      </div>
      <dl>
        <div><dt>"Faces walked"</dt><dd>{@facets.size}</dd></div>
        <div>
          <dt>"Upside down"</dt><dd>{@facets.count(facet => facet.posture() == :upside_down)}</dd>
        </div>
        <div><dt>"Footprints"</dt><dd>{game.walk.gecko.prints.size}</dd></div>
        <div><dt>"Crickets"</dt><dd>{game.walk.catches.size}</dd></div>
      </dl>
    </header>
    <div class="plate">
      <Zoomable label="The unfolded strip" fills={true} wheel_zooms={true}>
        <canvas
          id="strip"
          role="img"
          aria-label="The faces that she walked, laid flat, with her footprints"
          on.mount={keep_painted(element)}
        ></canvas>
      </Zoomable>
    </div>
    <ol class="stretches" aria-label="The faces, in order" tabindex="0">
      for stretch in stretches.along(game.walk.world.value, game.walk.gecko.trail) {
        tint = wash(stretch.material)
        <li style.background-color="rgb({tint.red.floor()} {tint.green.floor()} {tint.blue.floor()})">
          "{stretch.numbers()} {stretch.material.name}"
        </li>
      }
    </ol>
    <footer class="row">
      if not game.walk.is_over() {
        <button class="primary" autofocus={game.is_unfolded} on.click={game.start_walking()}>
          "Keep walking"
        </button>
      }
      <button class.primary={game.walk.is_over()} on.click={await game.leave()}>
        "Another terrarium"
      </button>
      <button on.click={await save_picture()}>"Save the picture"</button>
    </footer>
  </section>
}
