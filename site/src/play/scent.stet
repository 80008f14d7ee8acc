// The scent: the shortest way to a hiding place or a cricket, and how to follow it.
import ../rules/crossing
import ../rules/lattice { Face }
import ../rules/survey { Survey }
import ../terrarium/plan { Material }
import ../terrarium/world { World }
import ./cricket { Cricket }
import ./spot { Spot }

// In seconds.
const lasts = 15.0

pub type Scent {
  pub readonly faces: List<Face> = [],
  pub readonly seconds_left: F64 = 0.0,
  // The origin of the cricket that it leads to.
  quarry: Material? = none,
}

// There's none until she tastes the air.
pub fn Scent.new() -> Scent { Scent {} }

pub fn Scent.to_nearest(tank: World, from: Face, goals: [Face]) -> Scent {
  Scent { faces: route(tank, from, goals), seconds_left: lasts }
}

pub fn Scent.to_nearest_cricket(tank: World, from: Face, crickets: [Cricket]) -> Scent {
  faces = route(tank, from, crickets.map(insect => insect.face))
  quarry = crickets.first_where(insect => insect.face == faces.last())?.origin
  Scent { faces, seconds_left: lasts, quarry }
}

pub fn Scent.fade(edit self, seconds: F64) { @seconds_left = max(@seconds_left - seconds, 0.0) }

pub fn Scent.end(edit self) { @seconds_left = 0.0 }

// It follows its cricket, until that's no longer loose.
pub fn Scent.track_quarry(edit self, tank: World, from: Face, loose: [Cricket]) {
  if @quarry is none or @seconds_left == 0.0 { return }
  face = loose.first_where(insect => insect.origin == @quarry)?.face else {
    @end()
    return
  }

  if @faces.last() != face { @faces = route(tank, from, [face]) }
}

// The route to the nearest goal, which is empty if there's none to reach.
pub fn route(tank: World, from: Face, goals: [Face]) -> List<Face> {
  around = Survey.until(tank.grid, from, (face, _) => goals.has(face))
  nearest = around.faces.find_where(face => goals.has(face)) else return []
  around.route_to(nearest)
}

// How far she should turn to the left, to face the edge that the route leaves her face by. It's
// none if she's off the route, or at its end.
pub fn turn_to_follow(tank: World, way: [Face], here: Spot) -> F64? {
  next = try way.get(try way.find(here.face) + 1)
  side = try crossing.side_between(tank.grid.value, here.face, next)
  (from, to) = tank.facet(here.face).outline.edge(side)

  // She aims just beyond the middle of the edge, give or take what saves her some turning.
  beyond = (from - to).unit().left() * 0.001
  aims = [0.36, 0.43, 0.5, 0.57, 0.64].map(share => from.mix(to, share) + beyond - here.at)
  aims.map(aim => here.heading.angle_to(aim)).min_by(angle => angle.abs())
}
