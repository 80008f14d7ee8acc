// The shortest way to a hiding place or a cricket, and how to follow it.
import ../rules/crossing
import ../rules/lattice { Face }
import ../rules/survey { Survey }
import ../terrarium/world { World }
import ./spot { Spot }

// The route to the nearest goal, which is empty if there's none to reach.
pub fn route(tank: World, from: Face, goals: [Face]) -> List<Face> {
  around = Survey.until(tank.grid, from, (face, _) => goals.has(face))
  nearest = around.faces.find_where(face => goals.has(face)) else return []
  around.route_to(nearest)
}

// How far she should turn to the left, to face the edge that the route leaves her face by. It's
// none if she's off the route, or at its end.
pub fn turn_to_follow(tank: World, way: [Face], here: Spot) -> F64? {
  next = try way.get(try way.find(here.face) + 1)
  side = try crossing.side_between(tank.grid.value, here.face, next)
  (from, to) = tank.facet(here.face).outline.edge(side)

  // She aims just beyond the middle of the edge, give or take what saves her some turning.
  beyond = (from - to).unit().left() * 0.001
  aims = [0.36, 0.43, 0.5, 0.57, 0.64].map(share => from.mix(to, share) + beyond - here.at)
  aims.map(aim => here.heading.angle_to(aim)).min_by(angle => angle.abs())
}
