// A terrarium as a list of parts, and the cells that they fill.
import ../geometry/space { Vector, center_of }
import ../rules/grid { Grid }
import ../rules/hiding { Nook, Shelter }
import ../rules/lattice { Cell, Direction, Face }
import ./shape { Shape }

pub type Material =
  | soil
  | rock
  | branch
  | log
  | bark
  | leaf
  | stem
  | vine
  | coconut
  | dish
  | water
  | pane
  | glass
  | lid

pub data Part { material: Material, shape: Shape }

// A ball of space that later parts have to stay out of, such as the way into a hiding place.
data Clearing { center: Vector, radius: F64 }

pub type Plan {
  pub readonly grid: Grid = Grid(),
  pub readonly parts: List<Part> = [],
  pub readonly nooks: List<Nook> = [],
  // The middle of the water's surface.
  pub pool: Vector = Vector {},
  clearings: List<Clearing> = [],
  cells: List<Cell> = grid.all_cells(),
}

pub fn Plan.new() -> Plan { Plan {} }

// Returns the part's number. Where two parts overlap, the later one gets the cell.
pub fn Plan.add(edit self, material: Material, form: Shape) -> Int {
  for cell in @cells_in(form) { @grid.fill(cell, @parts.size) }
  @parts.push(Part { material, shape: form })
  @parts.size - 1
}

// Adds a part that the terrarium can do without, unless it's in the way. It takes only empty cells.
pub fn Plan.add_if_room(edit self, material: Material, form: Shape) -> Bool {
  cells = @cells_in(form).filter(cell => not @grid.is_solid(cell))
  for clearing in @clearings {
    if cells.any(cell => (center_of(cell) - clearing.center).length() < clearing.radius) {
      return false
    }
  }

  for cell in cells { @grid.fill(cell, @parts.size) }
  @parts.push(Part { material, shape: form })
  true
}

fn Plan.cells_in(self, form: Shape) -> List<Cell> {
  @cells.filter(cell => form.holds(center_of(cell)))
}

pub fn Plan.keep_clear(edit self, center: Vector, radius: F64) {
  @clearings.push(Clearing { center, radius })
}

pub fn Plan.suggest(edit self, shelter: Shelter, part: Int, outward: Direction, near: Vector) {
  @nooks.push(Nook { shelter, part, outward, near: near.cell() })
}

// This is none for the tank itself.
pub fn Plan.part_under(self, face: Face) -> Part? { @parts[try @grid.part_at(face.cell)] }

pub fn Plan.material_of(self, face: Face) -> Material {
  if @part_under(face) is some(part) { return part.material }
  if face.outward == :down { :lid } else { :glass }
}
