const block = Cell { x: 5, y: 5, z: 5 }
const top = Face { cell: block, outward: :up }

fn grid_of(cells: [Cell]) -> Grid {
  var made = Grid()
  for cell in cells { made.fill(cell, 0) }
  made
}

fn east_of_top(cells: [Cell]) -> Face { cross(grid_of(cells), top, top.side_toward(:east)).face }

test "she walks on where the floor goes on" {
  next = Cell { x: 6, y: 5, z: 5 }
  expect east_of_top([block, next]) == Face { cell: next, outward: :up }
}

test "she goes over the brink where the floor ends" {
  expect east_of_top([block]) == Face { cell: block, outward: :east }
}

test "she climbs a solid that touches hers only along an edge" {
  wall = Cell { x: 6, y: 6, z: 5 }
  expect east_of_top([block, wall]) == Face { cell: wall, outward: :west }
}

test "a solid that touches hers only at a corner is out of reach" {
  expect east_of_top([block, Cell { x: 6, y: 6, z: 6 }]) == Face { cell: block, outward: :east }
}

test "the top of the glass leads onto the lid" {
  glass = Face { cell: Cell { x: -1, y: 14, z: 3 }, outward: :east }
  lid = Face { cell: Cell { x: 0, y: 15, z: 3 }, outward: :down }
  expect cross(Grid(), glass, glass.side_toward(:up)).face == lid
}

test "a block in midair adds six surfaces to the tank's own" {
  expect grid_of([block]).surfaces().size == 2 * (26 * 15 + 26 * 18 + 15 * 18) + 6
}
