// Which way something is turned in space.
import ./space { Vector }

// The two are at right angles, and one unit long.
pub type Frame { pub readonly forward: Vector, pub readonly up: Vector }

// `up` need only be roughly right.
pub fn Frame.new(forward: Vector, up: Vector) -> Frame {
  Frame { forward: forward.unit(), up: up.without(forward.unit()).unit() }
}

pub fn Frame.right(self) -> Vector { @forward.cross(@up) }

pub fn Frame.turned(self, spin: Vector) -> Frame { Frame(@forward.turned(spin), @up.turned(spin)) }

pub fn Frame.tipped_down(self, angle: F64) -> Frame { @turned(@right() * -angle) }

// The shortest spin that turns this frame into the other.
pub fn Frame.spin_to(self, other: Frame) -> Vector {
  sines = @forward.cross(other.forward) + @up.cross(other.up) + @right().cross(other.right())
  cosines = @forward.dot(other.forward) + @up.dot(other.up) + @right().dot(other.right())
  is_half_turn = cosines < 0.0 and sines.length() < 1e-9
  axis = if is_half_turn { @half_turn_axis(other) } else { sines }
  axis.unit() * sines.length().atan2(cosines - 1.0)
}

// The sines vanish at a half turn, but then the axis is midway between each direction and its
// image.
fn Frame.half_turn_axis(self, other: Frame) -> Vector {
  (forward, up) = (@forward + other.forward, @up + other.up)
  if forward.length() > 1.0 {
    forward
  } else if up.length() > 1.0 {
    up
  } else {
    @right() + other.right()
  }
}

test "the spin between two frames is the one that made them differ" {
  (level, spin) = (Frame(Vector { z: -1.0 }, space.skyward), Vector(1.0, -2.0, 0.5))
  expect (level.spin_to(level.turned(spin)) - spin).length() < 1e-9
}

test "there's a spin to a frame that's exactly half a turn away" {
  level = Frame(Vector { z: -1.0 }, space.skyward)
  other = each(
    Frame(-level.forward, level.up),
    Frame(level.forward, -level.up),
    Frame(-level.forward, -level.up),
    Frame(level.up, level.forward),
  )
  turned = level.turned(level.spin_to(other))
  expect (turned.forward - other.forward).length() + (turned.up - other.up).length() < 1e-9
}
