// A finished terrarium: its solids, the shape of each face, and the hiding places.
import ../geometry/plane { Outline }
import ../geometry/quad { Quad }
import ../geometry/space { Vector }
import ../rules/grid { Grid }
import ../rules/hiding { HidingPlace }
import ../rules/lattice { Face }
import ./layout
import ./plan { Material, Plan }
import ./sculpt

// There are few enough terrariums for a test to walk through every one.
pub const seed_count = 999
pub type Seed = Int where 1 <= it <= seed_count

// A face, with the shape that it was carved into.
pub data Facet { face: Face, material: Material, quad: Quad, outline: Outline, normal: Vector }

pub table Posture | title: Str {
  upright         | "Right way up"
  sideways        | "Sideways"
  upside_down     | "Upside down"
}

// How she looks from the room while she stands here.
pub fn Facet.posture(self) -> Posture {
  if @normal.y > 0.5 { :upright } else if @normal.y < -0.5 { :upside_down } else { :sideways }
}

pub data World {
  plan: Plan,
  grid: Frozen<Grid>,
  facets: Map<Face, Facet>,
  start: Face,
  hiding_places: List<HidingPlace>,
}

pub fn World.new(seed: Int) -> World {
  (tank, start) = layout.arrange(seed)
  solids = Frozen.of(tank.grid)
  faces = tank.grid.surfaces()
  var facets = Map<Face, Facet>()
  for i, shape in sculpt.carve(tank, faces) {
    face = faces[i]
    facets[face] = Facet {
      face,
      material: tank.material_of(face),
      quad: shape,
      outline: shape.flatten(),
      normal: shape.normal(),
    }
  }

  hiding_places = hiding.choose(solids, start, tank.nooks)
  World { plan: tank, grid: solids, facets, start, hiding_places }
}

pub fn World.facet(self, face: Face) -> read Facet {
  @facets.get(face) else panic("that face isn't a surface")
}

// Whether sight stops here. The tank's bottom stops it, but its walls, its lid and the panes don't.
pub fn World.is_opaque(self, point: Vector) -> Bool {
  part = @grid.value.part_at(point.cell()) else return point.y < 0.0
  @plan.parts[part].material != :pane
}

pub fn World.is_clear(self, from: Vector, to: Vector) -> Bool {
  samples = ((to - from).length() * 1.5).to_int_clamped(1, 100)
  for i in 1..=samples {
    if @is_opaque(from.mix(to, F64(i) / F64(samples))) { return false }
  }

  true
}
