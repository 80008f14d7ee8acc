const square = Outline {
  corners: [Point(0.0, 0.0), Point(1.0, 0.0), Point(1.0, 1.0), Point(0.0, 1.0)],
}

expect square.exit(Point(0.25, 0.5), Point(1.0, 0.0)) == (1, 0.75)
expect square.exit(Point(0.25, 0.5), Point(0.0, -1.0)) == (0, 0.5)

test "a square whose bottom is hinged to another's right side lies to the right of it" {
  laid = square.moved(square.hinge(0, square, 1))
  expect laid.corners == [Point(1.0, 1.0), Point(1.0, 0.0), Point(2.0, 0.0), Point(2.0, 1.0)]
}

expect square.overlaps(square) and square.overlaps(square.moved(Motion { slide: Point(0.9, 0.9) }))
expect not square.overlaps(square.moved(Motion { slide: Point(1.0, 0.5) }))
