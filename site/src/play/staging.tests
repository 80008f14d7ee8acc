// Puts her and the crickets where a test wants them, in a game that still has the same six.
import ../rules/crossing
import ../rules/hiding { Shelter }
import ../rules/lattice { Face }
import ../rules/survey { Survey }
import ../terrarium/plan { Material }
import ../terrarium/world { World }
import ./helpers { crossings_between, new_hunt }
import ./hunt { Hunt, lure, put_cricket }
import ./steering { Steering }

// A cricket's clock, as it begins to feed and as it begins to watch.
pub const feeds = 0.0
pub const watches = 1.5

pub const creep = Steering { pace: 0.35 }

pub fn start_of_42() -> Face { World(42).start }

pub fn face_of(walk: Hunt, shelter: Shelter) -> Face {
  walk.world.hiding_places.first_where(place => place.shelter == shelter)?.face
    else panic("no such place")
}

pub fn faces_beside(walk: Hunt, face: Face) -> List<Face> {
  [0, 1, 2, 3].map(side => crossing.cross(walk.world.grid.value, face, side).face)
}

pub fn distance_to(walk: Hunt, face: Face) -> Int {
  crossings_between(walk.world.value, walk.gecko.trail.here(), face)
}

// The first face of this material that's so many crossings from her.
pub fn face_at(walk: Hunt, material: Material, crossings: Int) -> Face {
  Survey(walk.world.grid, walk.gecko.trail.here()).faces.first_where(
    face => walk.world.plan.material_of(face) == material and distance_to(walk, face) == crossings
  ) else panic("there's no such face")
}

// The next face that she'd come to if she walked straight on.
pub fn face_ahead(walk: Hunt) -> Face {
  var her = copy walk.gecko
  while her.trail.here() == walk.gecko.trail.here() { her.walk(walk.world.value, 0.04) }
  her.trail.here()
}

// Moves every loose cricket to the ground that's farthest from her.
pub fn send_crickets_away(edit walk: Hunt) {
  far = Survey(walk.world.grid, walk.gecko.trail.here()).faces
      .last_where(face => walk.world.value.facet(face).is_cricket_ground())
    else panic("there's no cricket ground")
  for i in 0..walk.loose.size { put_cricket(edit walk, i, far, walk.loose[i].clock) }
}

// So many crickets come to her face, where she catches them at once.
pub fn catch_on_her_face(edit walk: Hunt, count: Int) {
  total = walk.catches.size + count
  send_crickets_away(edit walk)
  for i in 0..count { put_cricket(edit walk, i, walk.gecko.trail.here(), feeds) }
  walk.advance(Steering {}, 0.0)
  expect walk.catches.size == total
}

// She's at rest on this face of tank 42, and the crickets are far away.
pub fn alone_on(face: Face) -> Hunt {
  var walk = new_hunt(42)
  lure(edit walk, face)
  send_crickets_away(edit walk)
  walk
}

pub fn steer_to_next_face(edit walk: Hunt) {
  here = walk.gecko.trail.here()
  while walk.gecko.trail.here() == here { walk.advance(Steering { pace: 1.0 }, 0.02) }
}

// The face that she'd be on if she went so far at this angle to her left.
pub fn face_toward(walk: Hunt, angle: F64, distance: F64) -> Face {
  var her = copy walk.gecko
  her.turn(angle)
  her.walk(walk.world.value, distance)
  her.trail.here()
}
