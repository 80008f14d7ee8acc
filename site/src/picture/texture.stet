// The small marks that tell one material from another: veins, grain, grit, grass and dew.
import random { Rng }
import ../geometry/quad { Quad }
import ../geometry/space { Vector, noise, skyward }
import ../terrarium/world { Facet, World }
import ./color { Color, rgb }
import ./hollow

// A stroke that goes nowhere is a dot.
pub type Stroke = (Vector, Vector)
pub data Marks { strokes: List<Stroke>, color: Text, width: F64, opacity: F64 }

fn Marks.new(take strokes: List<Stroke>, tint: Color, width: F64, opacity: F64 = 1.0) -> Marks {
  Marks { strokes, color: tint.css(), width, opacity }
}

// `base` is the color of the face that they go on.
pub fn marks_on(tank: World, facet: Facet, base: Color, edit rng: Rng) -> List<Marks> {
  shape = facet.quad
  layers: List<Marks> = match facet.material {
    :soil if base.green > base.red => [Marks(grass(shape, edit rng), base * 1.3, 0.035)]
    :soil => [
      Marks(dots(shape, 6, edit rng), base * 0.72, 0.05),
      Marks(dots(shape, rng.below(3), edit rng), base * 1.3, 0.08),
    ]
    :glass if hollow.is_misted(tank, facet) => dew(shape, edit rng, fewest: 3)
    :glass | :pane => dew(shape, edit rng)
    :lid => [Marks(wire(shape), base, 0.014, opacity: 0.3)]
    :leaf | :water => [Marks(grain(tank, facet), base * 1.2 + rgb(24, 14, 14), 0.05)]
    :dish | :stem => []
    else => [Marks(grain(tank, facet), base * 0.76, 0.045)]
  }

  layers.filter(layer => not layer.strokes.is_empty())
}

fn point_on(shape: Quad, across: F64, up: F64) -> Vector {
  [a, b, c, d] = shape.corners
  a.mix(b, across).mix(d.mix(c, across), up)
}

fn somewhere_on(shape: Quad, edit rng: Rng) -> Vector {
  point_on(shape, 0.1 + 0.8 * rng.float(), 0.1 + 0.8 * rng.float())
}

fn dots(shape: Quad, count: Int, edit rng: Rng) -> List<Stroke> {
  List
    .filled_by(count, _ => somewhere_on(shape, edit rng))
    .map(at => (at, at + Vector(0.002, 0.002, 0.002)))
}

fn grass(shape: Quad, edit rng: Rng) -> List<Stroke> {
  var blades = List<Stroke>()
  for _ in 0..3 {
    root = somewhere_on(shape, edit rng)
    for _ in 0..3 {
      blades.push(
        (
          root,
          root + space.compass(rng.float() * 6.3) * 0.09 + skyward * (0.08 + 0.14 * rng.float()),
        )
      )
    }
  }

  blades
}

// Dew gathers in patches, and runs toward the room's floor, whichever way up she is.
fn dew(shape: Quad, edit rng: Rng, fewest: Int = 0) -> List<Marks> {
  count = (noise(shape.center() * 0.5) * 5.0 + rng.float() * 1.5).to_int_clamped(fewest, 4)
  drops = dots(shape, count, edit rng)
  uphill = skyward.without(shape.normal())
  runs = drops.filter(_ => rng.chance(0.3)).map(drop => (drop.0, drop.0 + uphill * 0.7))
  [
    Marks(drops, rgb(214, 244, 255), 0.05 + 0.06 * rng.float(), opacity: 0.4),
    Marks(runs, rgb(214, 244, 255), 0.03, opacity: 0.16),
  ]
}

fn wire(shape: Quad) -> List<Stroke> {
  var wires = List<Stroke>()
  for share in [0.0, 0.33, 0.67] {
    wires.push((point_on(shape, share, 0.0), point_on(shape, share, 1.0)))
    wires.push((point_on(shape, 0.0, share), point_on(shape, 1.0, share)))
  }

  wires
}

// Grain is drawn as the contour lines of some measure, so that it runs on from face to face.
fn grain(tank: World, facet: Facet) -> List<Stroke> {
  part = tank.plan.part_under(facet.face) else return []
  match part.shape {
    :limb(from, to, _) => contours(facet.quad, at => 3.0 * angle_round(at, from, to))
    :tube(from, to, outer, _) if facet.material != :water =>
      contours(facet.quad, at => 2.6 * outer * angle_round(at, from, to))
    :tube(from, _, _, _) => contours(facet.quad, at => 1.3 * (at - from).without(skyward).length())
    :husk(center, door) => contours(facet.quad, at => 7.0 * angle_round(at, center, center + door))
    :sheet(leaf) => {
      midrib = contours(facet.quad, at => leaf.measure(at).1 / 10.0)
      midrib + contours(facet.quad, at => 1.2 * (leaf.measure(at).0 - leaf.measure(at).1.abs()))
    }
    :boulder(_, _) | :ground(_) => contours(facet.quad, at => 1.4 * at.y + 0.3 * at.x + noise(at))
  }
}

fn angle_round(point: Vector, from: Vector, to: Vector) -> F64 {
  axis = (to - from).unit()
  zero = Vector(0.9, 0.3, 0.1).without(axis).unit()
  (point - from).without(axis).unit().dot(zero).clamp(-1.0, 1.0).acos() + 0.1 * noise(point * 1.7)
}

// The lines across a face along which `measure` is a whole number.
fn contours(shape: Quad, measure: fn(Vector) -> F64) -> List<Stroke> {
  values = shape.corners.map(corner => measure(corner))
  var strokes = List<Stroke>(), level = (values.min() else 0.0).ceil()
  while values.any(value => value > level) {
    var crossings = List<Vector>()
    for i in 0..4 {
      next = (i + 1) % 4
      if (values[i] > level) == (values[next] > level) { continue }
      crossings.push(
        shape.corners[i].mix(shape.corners[next], (level - values[i]) / (values[next] - values[i]))
      )
    }

    for pair in crossings.chunks(2) { strokes.push((pair[0], pair[1])) }
    level += 1.0
  }

  strokes
}

test "a contour crosses a face where the measure is whole" {
  square = Quad {
    corners: [Vector {}, Vector { x: 1.0 }, Vector(1.0, 1.0, 0.0), Vector { y: 1.0 }],
  }

  expect contours(square, at => at.x + 0.75) == [(Vector { x: 0.25 }, Vector(0.25, 1.0, 0.0))]
}
