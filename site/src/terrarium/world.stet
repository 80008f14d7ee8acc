// A finished terrarium: its solids, the shape of each face, and the hiding places.
import ../geometry/plane { Outline }
import ../geometry/quad { Quad }
import ../geometry/space { Vector }
import ../rules/grid { Grid }
import ../rules/hiding { HidingPlace }
import ../rules/lattice { Face }
import ../rules/survey { is_route }
import ./layout
import ./plan { Material, Plan }
import ./sculpt

// There are few enough terrariums for a test to walk through every one.
pub const seed_count = 999
pub type Seed = Int where 1 <= it <= seed_count

// A face, with the shape that it was carved into.
pub data Facet { face: Face, material: Material, quad: Quad, outline: Outline, normal: Vector }

pub table Posture | title: Str {
  upright         | "Right way up"
  sideways        | "Sideways"
  upside_down     | "Upside down"
}

// How she looks from the room while she stands here.
pub fn Facet.posture(self) -> Posture {
  if @normal.y > 0.5 { :upright } else if @normal.y < -0.5 { :upside_down } else { :sideways }
}

pub fn Facet.is_cricket_ground(self) -> Bool {
  @material is not (:glass | :pane | :lid | :water) and @posture() != :upside_down
}

// No other file can build or change one, so these claims cover every world that's played in.
pub type World {
  pub readonly seed: Int,
  pub readonly plan: Plan,
  pub readonly grid: Frozen<Grid>,
  pub readonly facets: Map<Face, Facet>,
  pub readonly start: Face,
  pub readonly hiding_places: List<HidingPlace>,
}
  // The solids that she walks on are the ones that were furnished.
  claim identical(@grid.value, @plan.grid)
  claim @grid.value.is_surface(@start)
  // The brief's rule: hiding places are chosen from faces connected to the start.
  claim every place in @hiding_places { is_route(@grid.value, place.route, @start, place.face) }
  // None is buried, or hangs in midair.
  claim every place in @hiding_places { @grid.value.is_surface(place.face) }
  claim every face, facet in @facets {
    facet.face == face and facet.material == @plan.material_of(face)
  }

pub fn World.new(seed: Int) -> World {
  (tank, start) = layout.arrange(seed)
  World.from_plan(tank, start, seed: seed)
}

fn World.from_plan(take tank: Plan, start: Face, seed: Int = 0) -> World {
  require tank.grid.is_surface(start)

  solids = Frozen.of(tank.grid)
  hiding_places = hiding.choose(solids, start, tank.nooks)
  World { seed, facets: carved_facets(tank), plan: tank, grid: solids, start, hiding_places }
}

fn carved_facets(tank: Plan) -> Map<Face, Facet> {
  claim every face, facet in result {
    facet.face == face and facet.material == tank.material_of(face)
  }

  faces = tank.grid.surfaces()
  var facets = Map<Face, Facet>()
  for i, shape in sculpt.carve(tank, faces) {
    face = faces[i]
    facets[face] = Facet {
      face,
      material: tank.material_of(face),
      quad: shape,
      outline: shape.flatten(),
      normal: shape.normal(),
    }
  }

  facets
}

pub fn World.facet(self, face: Face) -> read Facet {
  @facets.get(face) else panic("that face isn't a surface")
}

// Whether sight stops here. The tank's bottom stops it, but its walls, its lid and the panes don't.
pub fn World.is_opaque(self, point: Vector) -> Bool {
  part = @grid.value.part_at(point.cell()) else return point.y < 0.0
  @plan.parts[part].material != :pane
}

pub fn World.is_clear(self, from: Vector, to: Vector) -> Bool {
  samples = ((to - from).length() * 1.5).to_int_clamped(1, 100)
  for i in 1..=samples {
    if @is_opaque(from.mix(to, F64(i) / F64(samples))) { return false }
  }

  true
}
