// Every Wall a Floor: explore a terrarium as a gecko.
import ./controls
import ./game
import ./play/steering
import ./stage { Stage }

fn press_key(event: KeyEvent) {
  if event.ctrl or event.meta or event.alt { return }
  control = steering.control_for(event.code) else return
  event.prevent_default()
  controls.hold(event.code, control)
  if control == :about and not event.repeat { game.turn_about() }
}

view Page() {
  <main class="dark" on.keydown={press_key(event)} on.keyup={controls.release(event.code)}>
    <Stage/>
    <div class="hud">
      <p class="whereabouts">{game.walk.whereabouts()}</p>
      <button aria-pressed={game.is_outside} on.click={game.toggle_view()}>"Whole tank"</button>
    </div>
  </main>
}
