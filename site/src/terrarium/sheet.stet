// A leaf or a pane. It fills one layer of cells, and is then pressed thin.
import math { pi }
import ../geometry/space { Vector }

pub type Cut = pointed | square

// `base` and `tip` lie in the middle of the layer, and `facing` is the axis that crosses it.
pub data Sheet { cut: Cut, base: Vector, tip: Vector, half_width: F64, facing: Vector }

const half_thickness = 0.07

// Even a stalk is this wide on the lattice, or its cells would fall apart.
const thinnest_stalk = 0.72

fn Sheet.length(self) -> F64 { (@tip - @base).length() }

// How far a point is along the midrib, and how far to one side of it.
pub fn Sheet.measure(self, point: Vector) -> (F64, F64) {
  midrib = (@tip - @base).unit()
  ((point - @base).dot(midrib), (point - @base).dot(@facing.cross(midrib)))
}

fn Sheet.half_width_at(self, along: F64) -> F64 {
  share = (along / @length()).clamp(0.0, 1.0)
  match @cut {
    :pointed => 0.12 + @half_width * (pi * share).sin().abs().pow(1.2)
    :square => @half_width
  }
}

// A leaf arches along its length and droops at the sides, without leaving its layer.
fn Sheet.lift(self, along: F64, aside: F64) -> F64 {
  arch = (pi * along / @length()).sin()
  match @cut {
    :pointed => max(0.78 * arch - 0.12 * aside * aside, 0.0) - 0.39
    :square => 0.0
  }
}

pub fn Sheet.holds(self, point: Vector) -> Bool {
  if (point - @base).dot(@facing).abs() >= 0.5 { return false }
  (along, aside) = @measure(point)
  0.0 <= along <= @length() - 0.3 and aside.abs() < max(@half_width_at(along), thinnest_stalk)
}

// The two broad sides pull a corner to their height, and the rim pulls it to the outline.
pub fn Sheet.pull(self, point: Vector, outward: Vector) -> Vector {
  (along, aside) = @measure(point)
  side = outward.dot(@facing)
  if side != 0.0 {
    height = @lift(along, aside) + side * half_thickness
    return point + @facing * (height - (point - @base).dot(@facing))
  }

  midrib = (@tip - @base).unit()
  across = @facing.cross(midrib)
  if @cut == :square and outward.dot(midrib) > 0.5 { return point + midrib * (@length() - along) }
  point + across * (aside.sign() * @half_width_at(along) - aside)
}

test "a pane fills one layer, and is pressed thin" {
  pane = Sheet {
    cut: :square,
    base: Vector(0.0, 4.5, 5.0),
    tip: Vector(4.0, 4.5, 5.0),
    half_width: 2.0,
    facing: space.skyward,
  }

  expect pane.holds(Vector(3.5, 4.5, 6.5))
  expect not pane.holds(Vector(3.5, 5.5, 6.5)) and not pane.holds(Vector(3.5, 4.5, 7.5))
  expect pane.pull(Vector(2.0, 5.0, 5.0), space.skyward).y.is_near(4.57, 1e-9)
  expect pane.pull(Vector(2.0, 4.0, 5.0), -space.skyward).y.is_near(4.43, 1e-9)
}
