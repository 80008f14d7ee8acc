// Which way something is turned in space.
import ./space { Vector }

// The two are at right angles, and one unit long.
pub type Frame { pub readonly forward: Vector, pub readonly up: Vector }

// `up` need only be roughly right.
pub fn Frame.new(forward: Vector, up: Vector) -> Frame {
  Frame { forward: forward.unit(), up: up.without(forward.unit()).unit() }
}

pub fn Frame.right(self) -> Vector { @forward.cross(@up) }

pub fn Frame.turned(self, spin: Vector) -> Frame { Frame(@forward.turned(spin), @up.turned(spin)) }

pub fn Frame.tipped_down(self, angle: F64) -> Frame { @turned(@right() * -angle) }

// The shortest spin that turns this frame into the other.
pub fn Frame.spin_to(self, other: Frame) -> Vector {
  sines = @forward.cross(other.forward) + @up.cross(other.up) + @right().cross(other.right())
  cosines = @forward.dot(other.forward) + @up.dot(other.up) + @right().dot(other.right())
  sines.unit() * sines.length().atan2(cosines - 1.0)
}

test "the spin between two frames is the one that made them differ" {
  (level, spin) = (Frame(Vector { z: -1.0 }, space.skyward), Vector(1.0, -2.0, 0.5))
  expect (level.spin_to(level.turned(spin)) - spin).length() < 1e-9
}
