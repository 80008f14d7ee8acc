fn square_with(third: Vector) -> Quad {
  Quad { corners: [Vector {}, Vector { x: 1.0 }, third, Vector { y: 1.0 }] }
}

const creased = square_with(Vector(1.2, 0.9, 0.3))

test "flattening a creased quad and lifting it again gives back its corners" {
  i = each(0..4)
  expect (creased.lift(creased.flatten().corners[i]) - creased.corners[i]).length() < 1e-9
}

test "a dart isn't fit to walk on" {
  expect creased.is_well_shaped()
  expect not square_with(Vector(0.3, 0.3, 0.0)).is_well_shaped()
}

test "a quad blocks what goes through it, and not what passes by or stops short" {
  expect creased.blocks(Vector(0.6, 0.3, -1.0), Vector(0.6, 0.3, 1.0))
  expect not creased.blocks(Vector(1.6, 0.3, -1.0), Vector(1.6, 0.3, 1.0))
  expect not creased.blocks(Vector(0.6, 0.3, -1.0), Vector(0.6, 0.3, -0.1))
}
