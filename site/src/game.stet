// The state of the game, and what happens to it in each frame.
import ./controls
import ./picture/camera { Camera, Vantage }
import ./picture/lens { Lens }
import ./picture/scenery
import ./play/hunt { Hunt }
import ./play/steering { Steering }
import ./terrarium/world { World }

pub var walk = Hunt(Frozen.of(World(1)))
pub var patches = Frozen.of(scenery.patches(@walk.world.value))
pub var viewer = Camera(@walk.gecko)
pub var is_outside = false

pub fn turn_about() { @walk.turn_about() }
pub fn toggle_view() { @is_outside = not @is_outside }

pub fn advance(sight: Lens, seconds: F64) {
  @walk.advance(asked_of_her(sight), seconds)
  @viewer.follow(@walk.world.value, @walk.gecko, vantage(), seconds)
}

fn vantage() -> Vantage {
  if @is_outside { :outside(0.0) } else { :behind_her }
}

fn asked_of_her(sight: Lens) -> Steering {
  pointer = controls.pointer else return steering.from_keys(controls.held())
  steering.from_pointer(@viewer.bearing(sight, @walk.gecko, pointer))
}
