// The smooth shapes that things are modeled on. A shape decides which cells are solid, and later
// pulls the corners of those cells toward its own skin.
import ../geometry/space { Vector, noise }
import ./sheet { Sheet }

pub type Shape =
  | ground(offset: Vector)
  | boulder(center: Vector, radii: Vector)
  | limb(from: Vector, to: Vector, radius: F64)
  | tube(from: Vector, to: Vector, outer: F64, inner: F64)
  | husk(center: Vector, door: Vector)
  | sheet(Sheet)

// A limb takes up at least this much of the lattice, or its cells would fall apart.
const thinnest_limb = 0.75

pub fn Shape.holds(self, point: Vector) -> Bool {
  match self {
    :limb(from, to, radius) => point.distance_to_segment(from, to) < max(radius, thinnest_limb)
    :sheet(flat) => flat.holds(point)
    else => @distance(point) < 0.0
  }
}

// Moves a corner of a face that looks `outward` onto the skin.
pub fn Shape.pull(self, point: Vector, outward: Vector) -> Vector {
  match self {
    :sheet(flat) => flat.pull(point, outward)
    :tube(from, to, outer, inner) => {
      axis = (to - from).unit()
      radial = (point - from).without(axis)
      if outward.dot(axis) > 0.5 { return point - axis * (point - to).dot(axis) }
      if outward.dot(axis) < -0.5 { return point - axis * (point - from).dot(axis) }
      point - radial + radial.unit() * (if outward.dot(radial) > 0.0 { outer } else { inner })
    }
    else => @nearest_on_skin(point)
  }
}

fn Shape.nearest_on_skin(self, point: Vector) -> Vector {
  nudge = 0.01
  here = @distance(point)
  uphill = Vector(
    @distance(point + Vector { x: nudge }) - here,
    @distance(point + Vector { y: nudge }) - here,
    @distance(point + Vector { z: nudge }) - here,
  )
  point - uphill.unit() * here
}

// Roughly how far a point is from the skin. It's negative inside.
fn Shape.distance(self, point: Vector) -> F64 {
  match self {
    :ground(offset) => point.y - ground_height(point, offset)
    :boulder(center, radii) => boulder_distance(point - center, radii) + 0.2 * noise(point * 1.3)
    :limb(from, to, radius) => point.distance_to_segment(from, to) - radius
    :tube(from, to, outer, inner) => {
      axis = (to - from).unit()
      radius = (point - from).without(axis).length()
      past_ends = max((from - point).dot(axis), (point - to).dot(axis))
      max(past_ends, max(radius - outer, inner - radius))
    }
    :husk(center, door) => husk_distance(point - center, door)
    :sheet(_) => panic("a sheet is thinner than a cell, so it has rules of its own")
  }
}

// The soil is banked up toward the back. This is the highest that it can be in any terrarium.
pub fn highest_soil(z: F64) -> F64 { 3.1 - z * 0.075 }

fn ground_height(point: Vector, offset: Vector) -> F64 {
  highest_soil(point.z) - 0.6 + 0.6 * noise(Vector(point.x, 0.0, point.z) * 0.4 + offset)
}

// Cubing the coordinates gives something between an egg and a brick.
fn boulder_distance(at: Vector, radii: Vector) -> F64 {
  cubes =
    (at.x / radii.x).abs().powi(3) + (at.y / radii.y).abs().powi(3) + (at.z / radii.z).abs().powi(3)
  (cubes.cbrt() - 1.0) * min(radii.y, min(radii.x, radii.z))
}

// These radii leave a room two cells wide, inside a shell that's one cell thick.
fn husk_distance(at: Vector, door: Vector) -> F64 {
  shell = max(at.length() - 2.2, 1.5 - at.length())
  doorway = at.distance_to_segment(Vector {}, door * 3.0) - 1.1
  max(shell, -doorway)
}

test "a tube is hollow, and pulls a point to the wall that its face is on" {
  log = Shape.tube(Vector {}, Vector { x: 6.0 }, 2.0, 1.0)
  expect log.holds(Vector(3.0, 1.5, 0.0)) and not log.holds(Vector(3.0, 0.5, 0.0))
  expect log.pull(Vector(3.0, 1.8, 0.0), space.skyward).y.is_near(2.0, 0.01)
  expect log.pull(Vector(3.0, 1.2, 0.0), -space.skyward).y.is_near(1.0, 0.01)
}
