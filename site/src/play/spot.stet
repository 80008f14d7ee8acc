// A point on a surface, and what it means to go straight on from there.
import ../geometry/plane { Point }
import ../geometry/space { Vector }
import ../rules/crossing
import ../rules/lattice { Face, Side }
import ../rules/trail { path }
import ../terrarium/world { World }

// `at` is in the face's outline.
pub data Location { face: Face, at: Point }

pub fn Location.position(self, tank: World) -> Vector { tank.facet(@face).quad.lift(@at) }

// A location with a heading, which is in the face's outline too.
pub data Spot { face: Face, at: Point, heading: Point }

pub fn Spot.location(self) -> Location { Location { face: @face, at: @at } }

pub fn Spot.position(self, tank: World) -> Vector { @location().position(tank) }

pub fn Spot.forward(self, tank: World) -> Vector {
  shape = tank.facet(@face).quad
  (shape.lift(@at + @heading * 0.01) - shape.lift(@at)).unit()
}

// Returns where the line ends, and the side by which it left each face on the way.
pub fn Spot.glide(self, tank: World, distance: F64) -> (Spot, List<Side>) {
  claim result.0.face == path(tank.grid.value, @face, result.1)[result.1.size]

  // No crossing is left out, even if the line comes round to a face that it has been on.
  claim result.1.size == Spot.carried_over.calls.size

  var spot = self, remaining = distance, sides = List<Side>()
  loop {
    (side, room) = tank.facet(spot.face).outline.exit(spot.at, spot.heading)
    spot.at += spot.heading * min(room, remaining)
    if remaining <= room { return (spot, sides) }
    remaining -= room
    spot = spot.carried_over(tank, side)
    sides.push(side)
  }
}

// The same spot, as the next face sees it. It's kept off the very corners, where a line could go
// round from face to face for ever without getting anywhere.
pub fn Spot.carried_over(self, tank: World, side: Side) -> Spot {
  arrival = crossing.cross(tank.grid.value, @face, side)
  beyond = tank.facet(arrival.face).outline
  hinge = tank.facet(@face).outline.hinge(side, beyond, arrival.side)
  (from, to) = beyond.edge(arrival.side)
  share = (hinge.move(@at) - from).length() / (to - from).length()
  Spot {
    face: arrival.face,
    at: from.mix(to, share.clamp(0.001, 0.999)),
    heading: @heading.turned(hinge.turn).unit(),
  }
}
