// Projects space onto the canvas. The projection is stereographic, like a fisheye's, so that it can
// take in her feet and what hangs overhead at once.
import ../geometry/plane { Point }
import ../geometry/space { Vector }

// `size`, `middle` and `focal_length` are in pixels, with y pointing down.
pub data Lens {
  eye: Vector,
  right: Vector,
  up: Vector,
  forward: Vector,
  size: Point,
  middle: Point,
  focal_length: F64,
}

// How many pixels one unit takes up at this point.
pub fn Lens.scale_at(self, point: Vector) -> F64 {
  ray = point - @eye
  2.0 * @focal_length / max(ray.length() + ray.dot(@forward), 0.01)
}

pub fn Lens.project(self, point: Vector) -> Point {
  (ray, scale) = (point - @eye, @scale_at(point))
  Point(@middle.x + ray.dot(@right) * scale, @middle.y - ray.dot(@up) * scale)
}

// Whether any of a ball may be in the picture.
pub fn Lens.sees(self, center: Vector, radius: F64) -> Bool {
  ray = center - @eye
  if ray.dot(@forward) < -0.45 * ray.length() { return false }
  (at, margin) = (@project(center), radius * @scale_at(center))
  -margin < at.x < @size.x + margin and -margin < at.y < @size.y + margin
}

test "what's up and to the right is drawn there, and what's behind isn't seen" {
  lens = Lens {
    eye: Vector {},
    right: Vector { x: 1.0 },
    up: Vector { y: 1.0 },
    forward: Vector { z: -1.0 },
    size: Point(800.0, 600.0),
    middle: Point(400.0, 300.0),
    focal_length: 100.0,
  }

  expect lens.project(Vector(2.0, 1.0, -2.0)) == Point(480.0, 260.0)
  expect lens.sees(Vector { z: -5.0 }, 1.0) and not lens.sees(Vector { z: 5.0 }, 1.0)
}
