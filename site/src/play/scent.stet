// The shortest way to a hiding place, and how to follow it.
import ../rules/crossing
import ../rules/lattice { Face }
import ../rules/survey { Survey }
import ../terrarium/world { World }
import ./spot { Spot }

// The route to the nearest goal, which is empty if there's none to reach.
pub fn route(tank: World, from: Face, goals: [Face]) -> List<Face> {
  around = Survey(tank.grid, from)
  nearest = around.faces.find_where(face => goals.has(face)) else return []
  around.route_to(nearest)
}

// How far she should turn to the left, and then go, to reach the edge that the route leaves her
// face by. It's none if she's off the route, or at its end.
pub fn next_leg(tank: World, way: [Face], here: Spot) -> (F64, F64)? {
  next = try way.get(try way.find(here.face) + 1)
  for side in 0..4 {
    if crossing.cross(tank.grid.value, here.face, side).face != next { continue }
    (from, to) = tank.facet(here.face).outline.edge(side)

    // She aims just beyond the edge, at whichever point of it takes the least turning.
    beyond = (from - to).unit().left() * 0.01
    aims = [0.36, 0.43, 0.5, 0.57, 0.64].map(share => from.mix(to, share) + beyond - here.at)
    aim = try aims.min_by(offset => here.heading.angle_to(offset).abs())
    return (here.heading.angle_to(aim), aim.length())
  }

  none
}
