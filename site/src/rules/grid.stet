// Which cells of the tank are solid.
import ./lattice { Cell, Direction, Face }

pub const width = 26
pub const height = 15
pub const depth = 18

const cell_count = width * height * depth

// Each cell holds the number of the part that fills it, such as a rock or a leaf, or none for air.
pub type Grid { parts: List<Int?> } where parts.size == cell_count

pub fn Grid.new() -> Grid {
  claim every cell: Cell { result.is_solid(cell) == not is_in_tank(cell) }

  Grid { parts: List.filled(cell_count, none) }
}

pub fn is_in_tank(cell: Cell) -> Bool {
  0 <= cell.x < width and 0 <= cell.y < height and 0 <= cell.z < depth
}

fn index_of(cell: Cell) -> Int { (cell.y * depth + cell.z) * width + cell.x }

pub fn Grid.fill(edit self, cell: Cell, part: Int) {
  require is_in_tank(cell)

  // The other rules speak of solids, and this says that those are just the cells that were filled.
  claim @is_solid(cell) and @part_at(cell) == part
  claim every other: Cell {
    other == cell or @part_at(other) == (old self).part_at(other)
  }

  @parts[index_of(cell)] = part
}

pub fn Grid.part_at(self, cell: Cell) -> Int? {
  if is_in_tank(cell) { @parts[index_of(cell)] } else { none }
}

// Everything outside the tank counts as solid, which makes the walls and the lid faces like any
// other.
pub fn Grid.is_solid(self, cell: Cell) -> Bool {
  not is_in_tank(cell) or @part_at(cell) is not none
}

// Whether there's something to stand on here, and room to stand.
pub fn Grid.is_surface(self, face: Face) -> Bool {
  @is_solid(face.cell) and not @is_solid(face.air())
}

pub fn all_cells() -> List<Cell> {
  List.filled_by(cell_count, i => Cell {
    x: i % width,
    y: i / (width * depth),
    z: i / width % depth,
  })
}

pub fn Grid.surfaces(self) -> List<Face> {
  var faces = List<Face>()
  for air in all_cells() {
    if @is_solid(air) { continue }
    for outward in Direction.all {
      cell = air.step(lattice.opposite(outward))
      if @is_solid(cell) { faces.push(Face { cell, outward }) }
    }
  }

  faces
}
