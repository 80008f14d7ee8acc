// Arranges the furniture. The same seed always gives the same terrarium.
import random { Rng }
import ../geometry/space { Vector, center_of }
import ../rules/grid
import ../rules/lattice { Cell, Face }
import ./furniture { between, whole }
import ./plan { Plan }

// Returns the plan, and the face on which the gecko starts.
pub fn arrange(seed: Int) -> (Plan, Face) {
  var rng = random.new(seed), tank = Plan()
  _ = tank.add(
    :soil,
    :ground(Vector(between(edit rng, 0.0, 99.0), 0.0, between(edit rng, 0.0, 99.0))),
  )
  add_front_row(edit tank, edit rng)
  start = top_of_column(tank, 13, 14)
  tank.keep_clear(center_of(start.air()), 3.5)
  add_back_row(edit tank, edit rng)
  add_extras(edit tank, edit rng)
  (tank, start)
}

// The middle is left open, since she starts there. The coconut hangs beside the dish, so that on
// her way to it across the lid, she has the water overhead.
fn add_front_row(edit tank: Plan, edit rng: Rng) {
  middle = Vector(13.0, 0.0, 13.0)
  side = Vector { x: if rng.chance(0.5) { 1.0 } else { -1.0 } }
  furniture.dish(edit tank, middle + side * whole(edit rng, 6, 8))
  furniture.hollow_log(edit tank, edit rng, middle - side * whole(edit rng, 6, 8))
  door = if rng.chance(0.6) { Vector { z: 1.0 } } else { side }
  furniture.coconut(edit tank, middle + side * whole(edit rng, 1, 3), door)
}

fn add_back_row(edit tank: Plan, edit rng: Rng) {
  var spots = [5.0, 13.0, 21.0].map(x => Vector(x + whole(edit rng, -1, 1), 0.0, 4.0))
  rng.shuffle(edit spots)
  furniture.ledge(edit tank, edit rng, spots[0])
  furniture.cork_bark(edit tank, edit rng, spots[1])
  furniture.broad_plant(edit tank, edit rng, spots[2])
}

// These land wherever they fit, and so make the unexpected bridges.
fn add_extras(edit tank: Plan, edit rng: Rng) {
  tries = 20
  for _ in 0..tries {
    if furniture.branch(edit tank, edit rng) { break }
  }

  for wall in [0.0, F64(grid.width)] { furniture.shelf(edit tank, edit rng, wall) }
  for x in [2.0, 23.0] {
    furniture.sword_plant(edit tank, edit rng, Vector(x, 0.0, whole(edit rng, 8, 9)))
  }

  for _ in 0..3 {
    spot = Vector(between(edit rng, 6.0, 20.0), 0.0, between(edit rng, 4.0, 8.0))
    furniture.stone(edit tank, edit rng, spot)
  }
}

fn top_of_column(tank: Plan, x: Int, z: Int) -> Face {
  var face = Face { cell: Cell { x, y: -1, z }, outward: :up }
  while tank.grid.is_solid(face.air()) { face.cell = face.air() }
  face
}
