// The gecko, as a cricket knows her: how far off she is, whether she shows, and which way to run.
import ../rules/crossing
import ../rules/lattice { Face, Side }
import ../rules/survey { Survey }
import ../terrarium/world { World }

// In crossings.
const noticed_within = 6
const far_enough = 9

// The survey starts at her face, and has every face that isn't far enough from it.
pub type Threat { around: Frozen<Survey>, is_on_cricket_ground: Bool }

pub fn Threat.new(tank: World, hers: Face) -> Threat {
  claim result.face() == hers

  around = Survey.until(tank.grid, hers, (_, crossings) => crossings == far_enough - 1)
  Threat { around: Frozen.of(around), is_on_cricket_ground: tank.facet(hers).is_cricket_ground() }
}

pub fn Threat.face(self) -> Face { @around.faces[0] }

// A cricket doesn't care how much farther than far enough she is.
pub fn Threat.crossings_to(self, face: Face) -> Int {
  @around.value.crossings_to(face) else far_enough
}

// Whether a cricket that's watching from this face would see her move.
pub fn Threat.shows_from(self, face: Face) -> Bool {
  @is_on_cricket_ground and @crossings_to(face) <= noticed_within
}

// The first crossing on the shortest way to a face that's far enough from her, or else as far as
// the ground allows. It's none if there's nowhere farther to go.
pub fn Threat.escape_from(self, tank: World, start: Face) -> Side? {
  ways = Survey.over(
    tank.grid,
    start,
    face => face != @face() and tank.facet(face).is_cricket_ground(),
    (face, _) => @crossings_to(face) == far_enough,
  )
  distances = ways.faces.map(face => @crossings_to(face))
  route = ways.route_to(try distances.find(try distances.max()))
  crossing.side_between(tank.grid.value, start, try route.get(1))
}
