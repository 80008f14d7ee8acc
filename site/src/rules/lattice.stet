// The terrarium is built on a lattice of cubes, so that which faces touch is a question about whole
// numbers. X runs east, y runs up, and z runs south, toward the front of the tank.

// A cube of the lattice, named by its lowest corner.
pub data Cell { x: Int, y: Int, z: Int }

// A point where eight cells meet.
pub data Corner { x: Int, y: Int, z: Int }

pub table Direction | x: Int | y: Int | z: Int {
  east              | 1      | 0      | 0
  west              | -1     | 0      | 0
  up                | 0      | 1      | 0
  down              | 0      | -1     | 0
  south             | 0      | 0      | 1
  north             | 0      | 0      | -1
}

// One of a cell's six squares.
pub data Face { cell: Cell, outward: Direction }

// A face's sides are numbered counterclockwise, as seen from outside. Side n starts at corner n.
pub type Side = Int where 0 <= it <= 3

pub fn next_side(side: Side) -> Side {
  if side == 3 { 0 } else { side + 1 }
}

pub table opposite(direction: Direction) -> Direction {
  :east  => :west
  :west  => :east
  :up    => :down
  :down  => :up
  :south => :north
  :north => :south
}

pub fn Cell.step(self, direction: Direction) -> Cell {
  Cell { x: @x + direction.x, y: @y + direction.y, z: @z + direction.z }
}

// The cell that the gecko's body is in while she stands on this face.
pub fn Face.air(self) -> Cell { @cell.step(@outward) }

// The direction that leads off the face over this side.
pub fn Face.toward(self, side: Side) -> Direction {
  (first, second) = first_two_sides(@outward)
  match side {
    0 => first
    1 => second
    2 => opposite(first)
    else => opposite(second)
  }
}

table first_two_sides(outward: Direction) -> (Direction, Direction) {
  :east  => (:up, :south)
  :west  => (:south, :up)
  :up    => (:south, :east)
  :down  => (:east, :south)
  :south => (:east, :up)
  :north => (:up, :east)
}

pub fn Face.side_toward(self, direction: Direction) -> Side {
  require direction != @outward and direction != opposite(@outward)
  claim @toward(result) == direction

  (first, second) = first_two_sides(@outward)
  if direction == first { return 0 }
  if direction == second { return 1 }
  if direction == opposite(first) { 2 } else { 3 }
}

// The corner at which this side starts.
pub fn Face.corner(self, side: Side) -> Corner {
  ahead = @toward(side)
  beside = opposite(@toward(next_side(side)))
  Corner {
    x: @cell.x + max(0, @outward.x + ahead.x + beside.x),
    y: @cell.y + max(0, @outward.y + ahead.y + beside.y),
    z: @cell.z + max(0, @outward.z + ahead.z + beside.z),
  }
}
