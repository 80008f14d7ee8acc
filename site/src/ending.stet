// The last screen: the strip, what it says in words, and what to do next.
import browser
import extra/zoomable { Zoomable }
import widgets/toasts
import ./game
import ./geometry/plane { Point }
import ./picture/keepsake
import ./picture/plate { Plate, wash }
import ./strip/stretches

// The stage flies the tiles to this plate, whose top left corner is at `corner` in the window.
pub var sheet: Frozen<Plate>? = none
pub var corner = Point {}

// While the screen has to scroll, the wheel is left to do that, since the strip may fill the
// window.
var wheel_zooms = true

fn keep_laid_out(canvas: HTMLCanvasElement) {
  lay_out(canvas)
  ResizeObserver(_ => lay_out(canvas)).observe(canvas)

  // A restart of the browser's graphics hands the canvas back blank.
  canvas.on_contextrestored(_ => lay_out(canvas))
}

// Brings up to date all that depends on the room that the strip has.
fn lay_out(canvas: HTMLCanvasElement) {
  painted = plate.paint_page(game.walk, size_of(canvas), canvas) else return
  @sheet = Frozen.of(painted)
  @corner = corner_of(canvas)
  @wheel_zooms = not has_to_scroll()
}

fn size_of(canvas: HTMLCanvasElement) -> Point {
  Point(F64(max(canvas.client_width, 1)), F64(max(canvas.client_height, 1)))
}

fn corner_of(canvas: HTMLCanvasElement) -> Point {
  box = canvas.get_bounding_client_rect()
  Point(box.left, box.top)
}

fn has_to_scroll() -> Bool {
  screen = document.element("section.ending")
  screen.scroll_height > screen.client_height
}

fn save_picture() {
  // The game may go on while the picture is being made.
  (shown, is_whole) = (game.progress(), game.walk.has_found_all())
  size = size_of(document.element("canvas#strip"))
  made = await keepsake.make(game.walk, size, "gecko-walk-{shown.seed}.png")
  if made is some(file) and await keepsake.is_painted(file) {
    Files.download(file)
    if is_whole { game.note_saved(shown) }
  } else {
    toasts.show("This browser couldn't make the picture.", kind: :error)
  }
}

pub view Ending() {
  live facets = game.walk.gecko.trail.faces.map(face => game.walk.world.value.facet(face))

  <section class="ending light" class.shown={game.is_unfolded}>
    <header>
      <div>
        <p class="eyebrow">"Terrarium no. {game.seed}"</p>
        <h1>
          if game.walk.is_over() {
            "Every hiding place, and every cricket"
          } else if game.walk.has_found_all() {
            "Every hiding place, found"
          } else {
            "Her walk so far"
          }
        </h1>
      </div>
      <dl>
        <div><dt>"Faces walked"</dt><dd>{@facets.size}</dd></div>
        <div>
          <dt>"Upside down"</dt><dd>{@facets.count(facet => facet.posture() == :upside_down)}</dd>
        </div>
        <div><dt>"Footprints"</dt><dd>{game.walk.gecko.prints.size}</dd></div>
        <div><dt>"Crickets"</dt><dd>{game.walk.catches.size}</dd></div>
      </dl>
    </header>
    <div class="plate">
      <Zoomable label="The unfolded strip" fills={true} wheel_zooms={@wheel_zooms}>
        <canvas
          id="strip"
          role="img"
          aria-label="The faces that she walked, laid flat, with her footprints"
          on.mount={keep_laid_out(element)}
        ></canvas>
      </Zoomable>
    </div>
    <ol class="stretches" aria-label="The faces, in order" tabindex="0">
      for stretch in stretches.along(game.walk.world.value, game.walk.gecko.trail) {
        tint = wash(stretch.material)
        <li style.background-color="rgb({tint.red.floor()} {tint.green.floor()} {tint.blue.floor()})">
          "{stretch.numbers()} {stretch.material.name}"
        </li>
      }
    </ol>
    <footer class="row">
      if not game.walk.is_over() {
        <button class="primary" autofocus={game.is_unfolded} on.click={game.start_walking()}>
          "Keep walking"
        </button>
      }
      <button class.primary={game.walk.is_over()} on.click={await game.leave()}>
        "Another terrarium"
      </button>
      <button on.click={await save_picture()}>"Save the picture"</button>
    </footer>
  </section>
}
