// Chooses the hiding places. The generator only suggests nooks, and needn't know what she can
// reach.
import ./crossing
import ./grid { Grid }
import ./lattice { Cell, Direction, Face }
import ./survey { Survey, is_route }

pub table Shelter | title: Str          | clue: Str {
  log             | "In the hollow log" | "Go in, and try its ceiling."
  ledge           | "Under the ledge"   | "The flat stone has another side."
  bark            | "Behind the bark"   | "It curls against the back glass."
  leaf            | "Under a leaf"      | "A top leaf touches the glass."
  coconut         | "In the coconut"    | "Its vine hangs from the lid."
}

// A good spot to hide: a face of this part that looks this way, as near to this cell as can be.
pub data Nook { shelter: Shelter, part: Int, outward: Direction, near: Cell }

// The route leads here from the start, and so is the evidence that the two are connected.
pub data HidingPlace { shelter: Shelter, face: Face, route: List<Face> }

// She needn't hit it exactly. A face that shares an edge will do, if it's part of the same thing.
pub fn HidingPlace.is_found_from(self, ground: Grid, face: Face) -> Bool {
  if ground.part_at(face.cell) != ground.part_at(@face.cell) { return false }
  face == @face or crossing.side_between(ground, face, @face) is not none
}

// A nook that has no connected face is left out.
pub fn choose(ground: Frozen<Grid>, start: Face, nooks: [Nook]) -> List<HidingPlace> {
  require ground.value.is_surface(start)
  claim every place in result { is_route(ground.value, place.route, start, place.face) }

  connected = Survey(ground, start)
  var places = List<HidingPlace>()
  for nook in nooks {
    best = best_fit(ground.value, connected.faces, nook) else continue
    route = connected.route_to(best)
    places.push(HidingPlace { shelter: nook.shelter, face: connected.faces[best], route })
  }

  places
}

fn best_fit(ground: Grid, faces: [Face], nook: Nook) -> Int? {
  List
    .filled_by(faces.size, i => i)
    .filter(i => faces[i].outward == nook.outward and ground.part_at(faces[i].cell) == nook.part)
    .min_by(i => squared_distance(faces[i].cell, nook.near))
}

fn squared_distance(a: Cell, b: Cell) -> Int {
  (a.x - b.x).pow(2) + (a.y - b.y).pow(2) + (a.z - b.z).pow(2)
}
