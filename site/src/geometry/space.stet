// Points and directions in three dimensions. One unit is the width of a cell.
import ../rules/lattice { Cell, Corner, Direction }

pub data Vector { x: F64 = 0.0, y: F64 = 0.0, z: F64 = 0.0 }
pub Vector is vector

// The room's up, as opposed to the gecko's.
pub const skyward = Vector { y: 1.0 }

pub fn Vector.new(x: F64, y: F64, z: F64) -> Vector { Vector { x, y, z } }

pub fn Vector.dot(self, other: Vector) -> F64 { @x * other.x + @y * other.y + @z * other.z }

pub fn Vector.cross(self, other: Vector) -> Vector {
  Vector(@y * other.z - @z * other.y, @z * other.x - @x * other.z, @x * other.y - @y * other.x)
}

pub fn Vector.length(self) -> F64 { @dot(self).sqrt() }

// A vector of zero has no direction, and stays zero.
pub fn Vector.unit(self) -> Vector { self / max(@length(), 1e-12) }

pub fn Vector.mix(self, other: Vector, share: F64) -> Vector { self + (other - self) * share }

// What's left after removing the part that lies along `axis`, which is one unit long.
pub fn Vector.without(self, axis: Vector) -> Vector { self - axis * @dot(axis) }

// Turns counterclockwise about `spin`, by as many radians as that is long.
pub fn Vector.turned(self, spin: Vector) -> Vector {
  (axis, angle) = (spin.unit(), spin.length())
  axis * @dot(axis) + @without(axis) * angle.cos() + axis.cross(self) * angle.sin()
}

pub fn Vector.distance_to_segment(self, from: Vector, to: Vector) -> F64 {
  span = to - from
  share = ((self - from).dot(span) / span.dot(span)).clamp(0.0, 1.0)
  (self - from.mix(to, share)).length()
}

pub fn Vector.cell(self) -> Cell {
  Cell {
    x: @x.floor().to_int_clamped(),
    y: @y.floor().to_int_clamped(),
    z: @z.floor().to_int_clamped(),
  }
}

pub fn center_of(cell: Cell) -> Vector {
  Vector(F64(cell.x) + 0.5, F64(cell.y) + 0.5, F64(cell.z) + 0.5)
}

pub fn place_of(corner: Corner) -> Vector { Vector(F64(corner.x), F64(corner.y), F64(corner.z)) }

pub fn along(way: Direction) -> Vector { Vector(F64(way.x), F64(way.y), F64(way.z)) }

// A level direction, at this angle from east.
pub fn compass(angle: F64) -> Vector { Vector(angle.cos(), 0.0, angle.sin()) }

// Varies smoothly from place to place, between -1 and 1.
pub fn noise(at: Vector) -> F64 {
  first = (at.x * 1.1 + (at.z * 0.9).sin() * 1.7).sin()
  second = (at.y * 1.3 + (at.x * 0.7).sin() * 1.9).sin()
  third = (at.z * 1.2 + (at.y * 0.8 + at.x * 0.5).sin() * 1.5).sin()
  (first + second + third) / 3.0
}

expect (Vector(1.0, 0.0, 0.0).turned(Vector { z: 90.0.to_radians() }) - skyward).length() < 1e-9
expect Vector(-0.5, 1.5, 2.0).cell() == Cell { x: -1, y: 1, z: 2 }
