// How she gathers speed and turns, when she's on foot.
import math { pi }
import ../geometry/ease { easing }
import ../terrarium/world { World }
import ./gecko { Gecko }
import ./steering { Steering }

// In cells a second, and radians a second.
const walking_speed = 2.7
const turning_speed = 2.4

pub type Gait {
  speed: F64 = 0.0,
  // The radians that are left of an about-turn.
  turning_about: F64 = 0.0,
}

// She's at rest.
pub fn Gait.new() -> Gait { Gait {} }

pub fn Gait.stop(edit self) { self = Gait() }

pub fn Gait.is_turning_about(self) -> Bool { @turning_about > 0.0 }

pub fn Gait.begin_about_turn(edit self) {
  if not @is_turning_about() { @turning_about = pi }
}

pub fn Gait.turn_about(edit self, tank: World, edit her: Gecko, seconds: F64) {
  proved require her.lives_in(tank)

  angle = min(@turning_about, 2.0 * turning_speed * seconds)
  @turning_about -= angle
  @move(tank, edit her, 0.45, angle, seconds)
}

pub fn Gait.steer(edit self, tank: World, edit her: Gecko, asked: Steering, seconds: F64) {
  proved require her.lives_in(tank)

  @move(tank, edit her, asked.pace, asked.turn * turning_speed * seconds, seconds)
}

// She makes for what's at this angle to her left. She slows for a sharp turn, so that she's done
// turning well before the edge in front of her.
pub fn Gait.make_for(edit self, tank: World, edit her: Gecko, angle: F64, seconds: F64) {
  proved require her.lives_in(tank)

  here = her.spot()
  (_, room) = tank.facet(here.face).outline.exit(here.at, here.heading)
  turn_rate = 2.5 * turning_speed
  fastest = min(0.5 * max(room, 0.001) * turn_rate / max(angle.abs(), 1e-6), walking_speed)
  @speed = min(@speed, fastest)
  turn = angle.clamp(-turn_rate * seconds, turn_rate * seconds)
  @move(tank, edit her, fastest / walking_speed, turn, seconds)
}

fn Gait.move(edit self, tank: World, edit her: Gecko, pace: F64, angle: F64, seconds: F64) {
  proved require her.lives_in(tank)

  @speed += (pace * walking_speed - @speed) * easing(12.0, seconds)
  her.turn(angle)
  if @speed > 0.05 { her.walk(tank, @speed * seconds) }
}
