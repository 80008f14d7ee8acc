const start = Face { cell: Cell { x: 0, y: -1, z: 0 }, outward: :up }
const floating = Cell { x: 5, y: 5, z: 5 }
const nook = Nook { shelter: :ledge, part: 7, outward: :down, near: floating }

fn chosen_among(cells: [Cell]) -> List<Face> {
  var ground = Grid()
  for cell in cells { ground.fill(cell, 7) }
  choose(Frozen.of(ground), start, [nook]).map(place => place.face)
}

test "a nook that she can't reach gets no hiding place" {
  expect chosen_among([floating]).is_empty()
}

test "the nearest connected face wins over a nearer one in midair" {
  tip = Cell { x: 1, y: 5, z: 5 }
  expect chosen_among([floating, Cell { x: 0, y: 5, z: 5 }, tip])
    == [Face { cell: tip, outward: :down }]
}
