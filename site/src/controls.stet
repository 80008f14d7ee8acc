// What's being held down at the moment.
import ./geometry/plane { Point }
import ./play/steering { Control }

var keys = Map<Text, Control>()

// The first finger or button to go down steers, and any others are ignored.
pub var pointer: Point? = none
var pointer_id = 0

pub fn held() -> List<Control> { @keys.values() }
pub fn hold(code: Str, control: Control) { @keys[code] = control }
pub fn release(code: Str) { _ = @keys.swap_remove(code) }

pub fn press(event: PointerEvent) {
  if event.button != 0 or @pointer is not none { return }
  @pointer_id = event.id
  @pointer = Point(event.x, event.y)
}

pub fn drag(event: PointerEvent) {
  if @pointer is not none and event.id == @pointer_id { @pointer = Point(event.x, event.y) }
}

pub fn lift(event: PointerEvent) {
  if event.id == @pointer_id { @pointer = none }
}

pub fn release_all() {
  @keys = Map()
  @pointer = none
}

// A key that's let go in another window is never reported.
task release_on_blur {
  loop {
    await Window.wait_for(["blur"])
    release_all()
  }
}
