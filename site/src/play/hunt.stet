// One game: the gecko's walk through one terrarium.
import math { pi }
import ../geometry/ease { easing }
import ../terrarium/world { World }
import ./gecko { Gecko }
import ./steering { Steering }

// In cells a second, and radians a second.
const walking_speed = 2.7
const turning_speed = 2.4

pub type Hunt {
  pub readonly world: Frozen<World>,
  pub readonly gecko: Gecko,
  speed: F64 = 0.0,
  // The radians that are left of an about-turn.
  turning_about: F64 = 0.0,
}

pub fn Hunt.new(tank: Frozen<World>) -> Hunt { Hunt { world: tank, gecko: Gecko(tank.value) } }

pub fn Hunt.turn_about(edit self) {
  if @turning_about == 0.0 { @turning_about = pi }
}

pub fn Hunt.advance(edit self, asked: Steering, seconds: F64) {
  if @turning_about > 0.0 {
    angle = min(@turning_about, 2.0 * turning_speed * seconds)
    @turning_about -= angle
    @move(0.45, angle, seconds)
  } else {
    @move(asked.pace, asked.turn * turning_speed * seconds, seconds)
  }
}

fn Hunt.move(edit self, pace: F64, angle: F64, seconds: F64) {
  @speed += (pace * walking_speed - @speed) * easing(12.0, seconds)
  @gecko.turn(angle)
  if @speed > 0.05 { @gecko.walk(@world.value, @speed * seconds) }
}

// Such as "Upside down on the lid".
pub fn Hunt.whereabouts(self) -> Text {
  facet = @world.value.facet(@gecko.trail.here())
  posture = if facet.normal.y > 0.5 {
    "Right way up"
  } else if facet.normal.y < -0.5 {
    "Upside down"
  } else {
    "Sideways"
  }

  "{posture} on the {facet.material.name}"
}
