// Four corners in space. They needn't lie in one plane, so a quad is two triangles, with a crease
// from corner 0 to corner 2.
import ./plane { Outline, Point }
import ./space { Vector }

pub data Quad { corners: [Vector; 4] }

pub fn Quad.center(self) -> Vector {
  (@corners[0] + @corners[1] + @corners[2] + @corners[3]) / 4.0
}

pub fn Quad.normal(self) -> Vector {
  (@corners[2] - @corners[0]).cross(@corners[3] - @corners[1]).unit()
}

// Opens out the crease, and lays it along the x axis.
pub fn Quad.flatten(self) -> Outline {
  [a, b, c, d] = @corners
  crease = (c - a).unit()
  right = Point((b - a).dot(crease), -(b - a).without(crease).length())
  left = Point((d - a).dot(crease), (d - a).without(crease).length())
  Outline { corners: [Point {}, right, Point { x: (c - a).length() }, left] }
}

// Where a point of the flattened outline is in space.
pub fn Quad.lift(self, point: Point) -> Vector {
  origin = @corners[0]
  crease = (@corners[2] - origin).unit()
  wing = @corners[if point.y < 0.0 { 1 } else { 3 }] - origin
  origin + crease * point.x + wing.without(crease).unit() * point.y.abs()
}

// Whether it's fit to walk on: convex, not a sliver, and not sharply creased.
pub fn Quad.is_well_shaped(self) -> Bool {
  [a, b, c, d] = @corners
  flat = @flatten()
  for side in 0..4 {
    if flat.clearance(side, flat.corners[(side + 2) % 4]) < 0.04 { return false }
  }

  (b - a).cross(c - a).unit().dot((c - a).cross(d - a).unit()) > 0.3
}

// Whether one of its edges, or its crease, goes through the other quad.
pub fn Quad.pierces(self, other: Quad) -> Bool {
  [a, b, c, d] = @corners
  other.blocks(a, b)
    or other.blocks(b, c)
    or other.blocks(c, d)
    or other.blocks(d, a)
    or other.blocks(a, c)
}

// Whether a segment goes through it. One that only ends on it doesn't count.
pub fn Quad.blocks(self, from: Vector, to: Vector) -> Bool {
  [a, b, c, d] = @corners
  triangle_blocks(a, b, c, from, to) or triangle_blocks(a, c, d, from, to)
}

fn triangle_blocks(a: Vector, b: Vector, c: Vector, from: Vector, to: Vector) -> Bool {
  normal = (b - a).cross(c - a)
  (start, end) = (normal.dot(from - a), normal.dot(to - a))
  if min(start, end) > -1e-9 or max(start, end) < 1e-9 { return false }
  hit = from.mix(to, start / (start - end))
  (b - a).cross(hit - a).dot(normal) >= 0.0
    and (c - b).cross(hit - b).dot(normal) >= 0.0
    and (a - c).cross(hit - c).dot(normal) >= 0.0
}
