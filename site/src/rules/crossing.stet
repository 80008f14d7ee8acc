// What lies over the edge of a face. This is the only way to get from one face to another.
import ./grid { Grid }
import ./lattice { Cell, Corner, Face, Side, next_side, opposite }

// The face that a crossing arrives on, and the side that it comes in by.
pub data Arrival { face: Face, side: Side }

pub fn cross(grid: Grid, from: Face, side: Side) -> Arrival {
  claim if grid.is_surface(from) { is_step(grid, from, result.face) }

  // The edge that she arrives by is the very one that she left by.
  claim is_hinge(from, side, result.face, result.side)

  ahead = from.toward(side)
  wall = from.air().step(ahead)
  floor = from.cell.step(ahead)

  // The wall comes first, so that she can't slip between two solids that touch along an edge.
  if grid.is_solid(wall) {
    arrive(Face { cell: wall, outward: opposite(ahead) }, opposite(from.outward))
  } else if grid.is_solid(floor) {
    arrive(Face { cell: floor, outward: from.outward }, opposite(ahead))
  } else {
    arrive(Face { cell: from.cell, outward: ahead }, from.outward)
  }
}

// The side of one face that leads to the other, if any does.
pub fn side_between(grid: Grid, from: Face, to: Face) -> Side? {
  claim if result is not none and grid.is_surface(from) { is_step(grid, from, to) }

  for side in 0..4 {
    if cross(grid, from, side).face == to { return side }
  }

  none
}

fn arrive(face: Face, back: lattice.Direction) -> Arrival {
  Arrival { face, side: face.side_toward(back) }
}

// No crossing is a trap, since turning round always undoes it.
pub proof fn can_turn_back(grid: Grid, from: Face, side: Side) {
  require grid.is_surface(from)

  spec there = cross(grid, from, side)
  claim cross(grid, there.face, there.side) == Arrival { face: from, side }
}

// The brief's rule: she crosses only between faces that share an edge, and never through a solid.
pub spec fn is_step(grid: Grid, from: Face, to: Face) -> Bool {
  grid.is_surface(to) and share_an_edge(from, to) and is_open_between(grid, from, to)
}

pub spec fn share_an_edge(a: Face, b: Face) -> Bool {
  a != b and any i in 0..4 {
    any j in 0..4 { is_hinge(a, i, b, j) }
  }
}

// Two sides are the same edge if they join the same corners. They run in opposite directions.
pub spec fn is_hinge(a: Face, a_side: Side, b: Face, b_side: Side) -> Bool {
  a.corner(a_side) == b.corner(next_side(b_side))
    and a.corner(next_side(a_side)) == b.corner(b_side)
}

// Her body stays in its cell, moves to the next one, or swings round an edge through an open cell.
pub spec fn is_open_between(grid: Grid, from: Face, to: Face) -> Bool {
  between = from.air().step(to.outward)
  cells_apart(from.air(), to.air()) <= 1
    or (not grid.is_solid(between) and cells_apart(between, to.air()) == 1)
}

spec fn cells_apart(a: Cell, b: Cell) -> Int {
  (a.x - b.x).abs() + (a.y - b.y).abs() + (a.z - b.z).abs()
}

// The edges above are real ones: each joins two corners, one unit apart, that lie on the square
// between the face's solid and its air.
pub proof fn sides_are_edges(face: Face, side: Side) {
  spec start = face.corner(side)
  spec end = face.corner(next_side(side))
  claim is_corner_of(start, face.cell) and is_corner_of(start, face.air())
  claim (start.x - end.x).abs() + (start.y - end.y).abs() + (start.z - end.z).abs() == 1
}

spec fn is_corner_of(corner: Corner, cell: Cell) -> Bool {
  0 <= corner.x - cell.x <= 1 and 0 <= corner.y - cell.y <= 1 and 0 <= corner.z - cell.z <= 1
}
