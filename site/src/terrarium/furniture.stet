// The things that go in a terrarium. Each is given a spot on the tank's bottom, in whole numbers.
import math { pi }
import random { Rng }
import ../geometry/space { Vector, compass, skyward }
import ../rules/grid
import ./plan { Plan }
import ./shape { Shape }
import ./sheet { Sheet }

pub fn between(edit rng: Rng, low: F64, high: F64) -> F64 { low + (high - low) * rng.float() }

pub fn whole(edit rng: Rng, low: Int, high: Int) -> F64 { F64(rng.between(low, high)) }

// East or west, whichever leads toward the middle of the tank.
fn inward(spot: Vector) -> Vector {
  Vector { x: if spot.x * 2.0 < F64(grid.width) { 1.0 } else { -1.0 } }
}

fn leaf(base: Vector, reach: Vector, half_width: F64, facing: Vector = skyward) -> Shape {
  :sheet(Sheet { cut: :pointed, base, tip: base + reach, half_width, facing })
}

pub fn dish(edit tank: Plan, spot: Vector) {
  tank.pool = spot + skyward * 2.35
  _ = tank.add(:dish, :tube(spot + skyward * 0.6, spot + skyward * 2.8, 3.05, 2.1))
  _ = tank.add(:water, :tube(spot + skyward * 0.6, tank.pool, 2.1, 0.0))
  tank.keep_clear(tank.pool, 3.6)
}

pub fn coconut(edit tank: Plan, spot: Vector, door: Vector) {
  center = spot + skyward * 10.0
  knot = center + Vector(0.5, 2.4, 0.5)
  _ = tank.add(:vine, :limb(knot, knot + skyward * 5.0, 0.32))
  tank.suggest(
    :coconut,
    tank.add(:coconut, :husk(center, door)),
    :up,
    center - skyward * 1.5 - door,
  )
  tank.keep_clear(center, 3.8)
  tank.keep_clear(knot + skyward, 2.5)
}

pub fn hollow_log(edit tank: Plan, edit rng: Rng, spot: Vector) {
  center = spot + skyward * 3.0
  half = if rng.chance(0.5) { Vector { x: 2.7 } } else { Vector { z: 2.7 } }
  log = tank.add(:log, :tube(center - half, center + half, 2.15, 1.4))
  tank.suggest(:log, log, :down, center + skyward * 1.5)
  tank.keep_clear(center - half, 2.2)
  tank.keep_clear(center + half, 2.2)
}

// A flat stone that juts out from the top of a boulder.
pub fn ledge(edit tank: Plan, edit rng: Rng, spot: Vector) {
  level = whole(edit rng, 6, 7)
  _ = tank.add(
    :rock,
    :boulder(spot + Vector(0.0, 3.0, -2.0), Vector(between(edit rng, 2.4, 3.2), level - 2.8, 2.3)),
  )
  top = spot + Vector(between(edit rng, -1.0, 1.0), level, 0.5)
  stone = tank.add(:rock, :boulder(top, Vector(between(edit rng, 3.2, 4.0), 0.8, 3.6)))
  shade = top + Vector(0.0, -1.0, 1.5)
  tank.suggest(:ledge, stone, :down, shade)
  tank.keep_clear(shade, 2.0)
}

// A curl of cork against the back glass, open at the top and the bottom.
pub fn cork_bark(edit tank: Plan, edit rng: Rng, spot: Vector) {
  foot = Vector(spot.x, 4.2, 0.0)
  head = foot + skyward * whole(edit rng, 6, 8)
  bark = tank.add(:bark, :tube(foot, head, 3.05, 2.1))
  tank.suggest(:bark, bark, :north, foot.mix(head, 0.5) + Vector { z: 2.5 })
  for share in [0.0, 0.33, 0.67, 1.0] { tank.keep_clear(foot.mix(head, share), 2.3) }
}

// A tall stem with broad leaves. The highest reaches over to the back glass.
pub fn broad_plant(edit tank: Plan, edit rng: Rng, spot: Vector) {
  root = spot + Vector(0.5, 0.5, 0.5)
  levels = rng.between(10, 12)
  crown = root + skyward * F64(levels)
  var angle = -pi / 2.0 + inward(spot).x * between(edit rng, 0.55, 0.7)
  highest = tank.add(:leaf, leaf(crown, compass(angle) * 7.0, 1.9))
  tank.suggest(:leaf, highest, :down, crown + compass(angle) * 3.3)
  _ = tank.add(:stem, :limb(root, crown, 0.36))
  tank.keep_clear(crown + compass(angle) * 3.3, 2.0)
  for level in reverse 4..=levels {
    angle += between(edit rng, 2.2, 2.6)
    reach = compass(angle) * between(edit rng, 5.0, 6.5)
    _ = tank.add_if_room(:leaf, leaf(root + skyward * F64(level), reach, 1.6))
  }
}

// Upright leaves that fan out from one spot.
pub fn sword_plant(edit tank: Plan, edit rng: Rng, spot: Vector) {
  for turn in 0..4 {
    lean = compass(F64(turn) * pi / 2.0)
    facing = if turn % 2 == 0 { Vector { z: 1.0 } } else { Vector { x: 1.0 } }
    reach = (skyward + lean * between(edit rng, 0.3, 0.55)) * between(edit rng, 5.0, 7.5)
    _ = tank.add_if_room(
      :leaf,
      leaf(spot + Vector(0.5, 0.5, 0.5) + lean * 0.8, reach, 0.95, facing: facing),
    )
  }
}

// A forked branch that climbs across the tank, until it meets the glass and the lid. It returns
// false if there was no room for it.
pub fn branch(edit tank: Plan, edit rng: Rng) -> Bool {
  foot = Vector(between(edit rng, 6.0, 20.0), 0.5, whole(edit rng, 6, 10))
  far_wall = if inward(foot).x > 0.0 { F64(grid.width) + 0.5 } else { -0.5 }
  head = Vector(far_wall, between(edit rng, 9.0, 13.0), foot.z + between(edit rng, -2.0, 2.0))
  elbow = foot.mix(head, 0.4) + skyward * between(edit rng, 1.5, 3.0)
  if not tank.add_if_room(:branch, :limb(foot, elbow, 1.0)) { return false }
  twig = Vector(
    elbow.x - inward(foot).x * between(edit rng, 1.0, 5.0),
    F64(grid.height) + 0.5,
    elbow.z - 2.0,
  )
  _ = tank.add_if_room(:branch, :limb(elbow, head, 0.8))
  _ = tank.add_if_room(:branch, :limb(elbow, twig, 0.65))
  true
}

// A glass shelf on one of the end walls.
pub fn shelf(edit tank: Plan, edit rng: Rng, wall: F64) {
  base = Vector(wall, whole(edit rng, 7, 11) + 0.5, whole(edit rng, 9, 15))
  tip = base + inward(base) * whole(edit rng, 3, 4)
  _ = tank.add_if_room(:pane, :sheet(Sheet {
    cut: :square,
    base,
    tip,
    half_width: 3.0,
    facing: skyward,
  }))
}

pub fn stone(edit tank: Plan, edit rng: Rng, spot: Vector) {
  radii =
    Vector(between(edit rng, 1.2, 2.0), between(edit rng, 1.4, 2.0), between(edit rng, 1.2, 1.8))
  _ = tank.add_if_room(:rock, :boulder(spot + skyward * 1.5, radii))
}
