// The state of the game, and what happens to it in each frame.
import browser
import router
import widgets/dialog
import widgets/toasts
import ./controls
import ./picture/camera { Camera, Vantage }
import ./picture/lens { Lens }
import ./picture/scenery
import ./picture/unfolding
import ./play/hunt { Hunt }
import ./play/steering { Steering }
import ./terrarium/world { Seed, World, seed_count }

pub type Phase = title | walking | ending

pub var phase = Phase.title
pub var seed = first_seed()
pub var walk = first_walk()
pub var patches = Frozen.of(scenery.patches(@walk.world.value))
pub var viewer = Camera(@walk.gecko)
pub var is_helping = false

// How far a walk has got. Both counts only grow, so they tell whether a picture is out of date.
pub data Progress { seed: Int, faces: Int, catches: Int }

// What the picture showed, when it was last saved with every hiding place found.
var saved: Progress? = none

// In seconds.
pub var unfolding_for = 0.0
pub live is_unfolded = @phase == :ending and @unfolding_for >= unfolding.duration

// Someone who has asked for less motion starts with the view that doesn't roll, and gets the strip
// at once.
pub var wants_stillness = Window.matches_media("(prefers-reduced-motion: reduce)")
pub var is_outside = @wants_stillness

fn first_seed() -> Int {
  asked = router.query("tank")?.to_int() else 0
  Seed.of(asked) else (1 + Random.below(seed_count))
}

fn first_walk() -> Hunt { Hunt(Frozen.of(World(@seed))) }

// The address always names the terrarium, so that it can be sent to a friend.
task name_in_address {
  restart on @seed

  router.replace("?tank={@seed}")
}

pub fn progress() -> Progress {
  Progress { seed: @seed, faces: @walk.gecko.trail.faces.size, catches: @walk.catches.size }
}

pub fn note_saved(shown: Progress) {
  if shown == progress() { @saved = shown }
}

fn has_walk_to_lose() -> Bool { @phase != :title and @saved != progress() }

task guard_walk {
  run while has_walk_to_lose()

  await router.ask_before_leaving("Leave this terrarium? This walk will be lost.")
}

pub fn leave() {
  if has_walk_to_lose() {
    reason = if @saved is not none {
      "She has done more since you saved the picture"
    } else if @walk.has_found_all() {
      "You haven't saved the picture"
    } else {
      "She hasn't found every hiding place"
    }

    if not await dialog.confirm(
      "Leave this terrarium?",
      detail: "{reason}, and this walk will be lost.",
      accept: "Leave",
      decline: "Stay",
    ) {
      return
    }
  }

  new_terrarium()
}

// It's never the same one twice running.
fn new_terrarium() {
  @seed = 1 + (@seed + Random.below(seed_count - 1)) % seed_count
  @walk = Hunt(Frozen.of(World(@seed)))
  @patches = Frozen.of(scenery.patches(@walk.world.value))
  @viewer = Camera(@walk.gecko)
  @phase = :title
  @saved = none
}

pub fn start_walking() { @phase = :walking }
pub fn turn_about() { @walk.turn_about() }
pub fn taste_air() { @walk.taste_air() }
pub fn toggle_lead() { @walk.toggle_lead() }
pub fn toggle_view() { @is_outside = not @is_outside }

pub fn pounce() {
  if @is_helping or @walk.is_pouncing() { return }
  if @walk.can_pounce() { @walk.pounce() } else { show_once("Nothing to pounce on") }
}

// Shows a notice, unless it's still showing. One stays while its × is pointed at, and goes when
// it's dismissed, so a timer couldn't tell.
fn show_once(words: Str) {
  shown = document.query_selector_all(".toasts [data-kind]")
  if shown.any(notice => notice.text_content.contains(words)) { return }
  toasts.show(words, kind: :info, duration: 2s)
}

pub fn show_help(is_shown: Bool) {
  @is_helping = is_shown
  controls.release_all()
}

// She can go on walking afterward, unless every hiding place and every cricket is hers.
pub fn unfold() {
  @phase = :ending
  @unfolding_for = if @wants_stillness { unfolding.duration } else { 0.0 }
  controls.release_all()
}

pub fn advance(sight: Lens, time: F64, seconds: F64) {
  match @phase {
    :title => {}
    :walking => if not @is_helping { walk_on(sight, seconds) }
    :ending => @unfolding_for += seconds
  }

  @viewer.follow(
    @walk.world.value,
    @walk.gecko,
    vantage(time),
    seconds,
    is_pouncing: @walk.is_pouncing(),
  )
}

fn walk_on(sight: Lens, seconds: F64) {
  (found_before, caught_before) = (@walk.finds.size, @walk.catches.size)
  @walk.advance(asked_of_her(sight), seconds)
  for find in @walk.finds[found_before..] {
    toasts.show("Found: {find.shelter.title}", kind: :success, duration: 3s)
  }

  for _ in caught_before..@walk.catches.size {
    toasts.show("Caught a cricket", kind: :success, duration: 3s)
  }

  if @walk.has_come_to_an_ending(found_before) { unfold() }
}

fn vantage(time: F64) -> Vantage {
  match @phase {
    :title | :ending => :outside(if @wants_stillness { 0.0 } else { 0.3 * (time * 0.3).sin() })
    :walking => if @is_outside { :outside(0.0) } else { :behind_her }
  }
}

fn asked_of_her(sight: Lens) -> Steering {
  pointer = controls.pointer else return steering.from_keys(controls.held())
  steering.from_pointer(@viewer.bearing(sight, @walk.gecko, pointer))
}
