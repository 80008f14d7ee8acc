// Works out, once for each terrarium, the colored patches that it's painted with.
import random
import ../geometry/quad { Quad }
import ../geometry/space { Vector, noise, skyward }
import ../rules/crossing
import ../rules/grid
import ../rules/lattice { Corner, Direction, Face }
import ../terrarium/plan { Material }
import ../terrarium/world { Facet, World }
import ./color { Color, color_of, rgb }
import ./hollow
import ./light
import ./texture { Marks }

// The color is kept as CSS, since writing it afresh in each frame is slow.
pub data Patch {
  quad: Quad,
  center: Vector,
  normal: Vector,
  color: Text,
  material: Material? = none,
  opacity: F64 = 1.0,
  marks: List<Marks> = [],
}

const haze = rgb(40, 84, 92)
const moss = rgb(104, 148, 58)

pub fn patches(tank: World) -> List<Patch> {
  var all = frame() + behind_glass(tank), rng = random.new(0)
  for _, facet in tank.facets {
    lit = lit_color(tank, facet)
    marks = texture.marks_on(tank, facet, lit, edit rng)
    opacity = opacity_of(tank, facet)
    patch = Patch { ..plain(facet.quad, lit), material: facet.material, opacity, marks }
    all.push(patch)

    // Mist shows from beyond the glass too.
    if hollow.is_misted(tank, facet) { all.push(Patch { ..patch, normal: -patch.normal }) }
  }

  all
}

fn plain(shape: Quad, tint: Color) -> Patch {
  Patch { quad: shape, center: shape.center(), normal: shape.normal(), color: tint.css() }
}

fn opacity_of(tank: World, facet: Facet) -> F64 {
  // Diagonal bands of sheen are what make glass look like glass.
  sheen = facet.quad.center().dot(Vector(0.45, 0.45, 0.45)).sin()
  match facet.material {
    :glass if hollow.is_misted(tank, facet) => 0.3 + 0.1 * sheen
    :glass => 0.11 + 0.05 * sheen
    :pane => 0.34 + 0.08 * sheen
    :lid => 0.16
    else => 1.0
  }
}

// A face's color before any light falls on it.
pub fn own_color(tank: World, facet: Facet) -> Color {
  center = facet.quad.center()
  color_of(facet.material).mix(moss, mossiness(tank, facet)) * (1.0 + 0.07 * noise(center * 5.0))
}

fn mossiness(tank: World, facet: Facet) -> F64 {
  if facet.material is not (:soil | :rock | :log) { return 0.0 }

  // Moss inside the log would look like the ground showing through it.
  if hollow.walled_by(tank, facet.face) is not none { return 0.0 }
  (noise(facet.quad.center() * 0.55) * 4.0 + facet.normal.y * 3.0 - 3.2).clamp(0.0, 0.9)
}

fn lit_color(tank: World, facet: Facet) -> Color {
  if facet.material is :glass | :pane | :lid { return color_of(facet.material) }
  center = facet.quad.center()
  var lit = own_color(tank, facet).lit_by(light.falling_on(tank, center, facet.normal))

  // The lamp shines through a leaf, and the air is misty toward the back.
  if facet.material == :leaf { lit += rgb(44, 46, 0) * (0.5 - 0.5 * facet.normal.y) }
  lit.mix(haze, max(0.2 - center.z * 0.02, 0.0))
}

// What's pressed against the walls and the lid has no face there, but it shows from outside.
fn behind_glass(tank: World) -> List<Patch> {
  var carved = Map<Corner, Vector>(), pressed = List<Patch>()
  for face, facet in tank.facets {
    if facet.material is not (:glass | :lid) { continue }
    for side in 0..4 { carved[face.corner(side)] = facet.quad.corners[side] }
  }

  for cell in grid.all_cells() {
    part = tank.grid.value.part_at(cell) else continue
    for outward in Direction.all {
      if outward == :down or grid.is_in_tank(cell.step(outward)) { continue }
      shade = 0.5 + 0.08 * noise(space.center_of(cell) * 3.0)
      tint = color_of(tank.plan.parts[part].material) * shade
      pressed.push(plain(pressed_shape(Face { cell, outward }, carved), tint))
    }
  }

  pressed
}

fn pressed_shape(face: Face, carved: Map<Corner, Vector>) -> Quad {
  var corners = [Vector {}; 4]
  for side in 0..4 {
    corners[side] = carved.get(face.corner(side)) else space.place_of(face.corner(side))
  }

  Quad { corners }
}

// The bars along the tank's edges.
fn frame() -> List<Patch> {
  (x, y, z) =
    (Vector { x: F64(grid.width) }, Vector { y: F64(grid.height) }, Vector { z: F64(grid.depth) })
  feet = [Vector {}, x, x + z, z]
  var bars = List<Patch>()
  for i, foot in feet {
    next = feet[(i + 1) % 4]
    bars.append(bar(foot, foot + y) + bar(foot + y, next + y) + bar(foot, next))
  }

  bars
}

// A bar is cut into short pieces, so that it curves with the lens.
fn bar(from: Vector, to: Vector) -> List<Patch> {
  count = (to - from).length().to_int_clamped(1, 100)
  (piece, axis) = ((to - from) / F64(count), (to - from).unit())
  var pieces = List<Patch>(), edge = Vector(0.08, 0.08, 0.08).without(axis)
  for _ in 0..4 {
    next = axis.cross(edge)
    for i in 0..count {
      at = from + piece * F64(i)
      shape = Quad { corners: [at + edge, at + next, at + piece + next, at + piece + edge] }
      pieces.push(
        plain(shape, rgb(168, 132, 78) * (0.75 + 0.3 * shape.normal().y + 0.15 * shape.normal().z))
      )
    }

    edge = next
  }

  pieces
}
