import ../terrarium/world { World }
import ./lattice { Cell }

const start = Face { cell: Cell { x: 0, y: -1, z: 5 }, outward: :up }

test "a block in midair isn't connected, and everything else is" {
  floating = Cell { x: 5, y: 5, z: 5 }
  var ground = Grid()
  ground.fill(floating, 0)
  ground.fill(Cell { x: 9, y: 0, z: 9 }, 1)
  found = Survey(Frozen.of(ground), start).faces
  expect not found.any(face => face.cell == floating)
  expect found.size == ground.surfaces().size - 6
}

test "the route to the lid goes straight up the nearest wall" {
  survey = Survey(Frozen.of(Grid()), start)
  lid = Face { cell: Cell { x: 0, y: 15, z: 5 }, outward: :down }
  wall = List.filled_by(15, y => Face { cell: Cell { x: -1, y, z: 5 }, outward: :east })
  expect survey.route_to(survey.faces.find(lid) else panic("no lid")) == [start] + wall + [lid]
}

// Slow and plain: it spreads out by one crossing at a time.
fn faces_within(ground: Grid, from: Face, crossings: Int) -> Set<Face> {
  if crossings == 0 { return Set.of([from]) }
  var reached = Set.of([from])
  for face in faces_within(ground, from, crossings - 1) {
    for side in 0..4 { reached.add(crossing.cross(ground, face, side).face) }
  }

  reached
}

test "a survey that ends at nine crossings has every face within nine, and the fewest to each" {
  tank = World(each(1..=3))
  for place in tank.hiding_places {
    near = Survey.until(tank.grid, place.face, (_, crossings) => crossings == 9)
    expect Set.of(near.faces) == faces_within(tank.grid.value, place.face, 9)
    for limit in 0..9 {
      expect Set.of(near.faces.filter(face => (near.crossings_to(face) else 99) <= limit))
        == faces_within(tank.grid.value, place.face, limit)
    }
  }
}

test "a survey goes round a face that it may not enter" {
  [barred, beyond] =
    [1, 2].map(x => Face { cell: Cell { x, y: -1, z: 5 }, outward: :up }) else panic("two faces")
  survey = Survey.over(Frozen.of(Grid()), start, face => face != barred, (_, _) => false)
  expect survey.crossings_to(barred) is none and survey.crossings_to(beyond) == 4
}
