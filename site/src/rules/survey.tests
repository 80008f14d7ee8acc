import ./lattice { Cell }

const start = Face { cell: Cell { x: 0, y: -1, z: 5 }, outward: :up }

test "a block in midair isn't connected, and everything else is" {
  floating = Cell { x: 5, y: 5, z: 5 }
  var ground = Grid()
  ground.fill(floating, 0)
  ground.fill(Cell { x: 9, y: 0, z: 9 }, 1)
  found = Survey(Frozen.of(ground), start).faces
  expect not found.any(face => face.cell == floating)
  expect found.size == ground.surfaces().size - 6
}

test "the route to the lid goes straight up the nearest wall" {
  survey = Survey(Frozen.of(Grid()), start)
  lid = Face { cell: Cell { x: 0, y: 15, z: 5 }, outward: :down }
  wall = List.filled_by(15, y => Face { cell: Cell { x: -1, y, z: 5 }, outward: :east })
  expect survey.route_to(survey.faces.find(lid) else panic("no lid")) == [start] + wall + [lid]
}
