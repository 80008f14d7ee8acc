import ./lattice { Cell, Direction }

test "four crossings take her round a block, and the trail has each of them" {
  block = Cell { x: 5, y: 5, z: 5 }
  var ground = Grid()
  ground.fill(block, 0)
  var walked = Trail(Frozen.of(ground), Face { cell: block, outward: :up })
  for way in [Direction.east, :down, :west, :up] {
    _ = walked.cross(walked.here().side_toward(way))
  }

  expect walked.faces.map(face => face.outward) == [:up, :east, :down, :west, :up]
  expect walked.faces.all(face => face.cell == block)
}
