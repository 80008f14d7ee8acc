// The shortest way over the surfaces between two locations that are close together.
import ../geometry/plane { Point }
import ../rules/crossing
import ../rules/grid { Grid }
import ../rules/lattice { Face, Side }
import ../terrarium/world { World }
import ./spot { Location }

// A way keeps off the very corners, by this share of an edge.
const margin = 0.002

// The search tries these points along each edge, so its way can be longer than need be, by `slack`.
const shares = [margin, 0.125, 0.25, 0.375, 0.5, 0.625, 0.75, 0.875, 1.0 - margin]
const slack = 0.2

// Where a way leaves a face: by this side, and this share of the way along it.
pub data Gate { face: Face, side: Side, share: F64 }

// A face is convex, so a way goes straight from each gate to the next.
pub data Way { gates: List<Gate>, end: Location, length: F64 }

// Whether going through these gates in turn leads from the one face to the other.
spec fn joins(ground: Grid, from: Face, gates: [Gate], to: Face) -> Bool {
  from == (if gates.is_empty() { to } else { gates[0].face }) and every i, gate in gates {
    crossing.cross(ground, gate.face, gate.side).face
      == if i + 1 < gates.size { gates[i + 1].face } else { to }
  }
}

pub spec fn Way.starts_on(self, tank: World, face: Face) -> Bool {
  joins(tank.grid.value, face, @gates, @end.face)
}

// Where it is in the face that it leaves.
pub fn Gate.exit(self, tank: World) -> Point {
  (from, to) = tank.facet(@face).outline.edge(@side)
  from.mix(to, @share)
}

// Where it is in the face beyond, whose side runs the other way.
fn Gate.entry(self, tank: World) -> Location {
  arrival = crossing.cross(tank.grid.value, @face, @side)
  (from, to) = tank.facet(arrival.face).outline.edge(arrival.side)
  Location { face: arrival.face, at: to.mix(from, @share) }
}

// It's none if there's no way that's short enough.
pub fn between(tank: World, from: Location, to: Location, longest: F64) -> Way? {
  claim if result is some(found) {
    found.starts_on(tank, from.face) and identical(found.end, to) and found.length <= longest
  }

  var gates = try search(tank, from, to, longest + slack)
  for _ in 0..20 { tighten(tank, from, edit gates, to) }
  var at = from.at, length = 0.0
  for gate in gates {
    length += (gate.exit(tank) - at).length()
    at = gate.entry(tank).at
  }

  length += (to.at - at).length()
  if length <= longest { Way { gates, end: to, length } } else { none }
}

// A way that has got as far as `reached`. `least` is the shortest that it could be in the end.
data Attempt { gates: List<Gate>, reached: Location, gone: F64, least: F64 }

spec fn Attempt.is_from(self, tank: World, face: Face) -> Bool {
  joins(tank.grid.value, face, @gates, @reached.face)
}

// This is A*. No way is shorter than a straight line, so a far goal costs next to nothing.
fn search(tank: World, from: Location, to: Location, longest: F64) -> List<Gate>? {
  claim if result is some(gates) { joins(tank.grid.value, from.face, gates, to.face) }

  goal = to.position(tank)
  if (goal - from.position(tank)).length() > longest { return none }
  var attempts = Heap<Attempt>(), best = Map<(Face, Side, Int), F64>()
  attempts.push(Attempt { gates: [], reached: from, gone: 0.0, least: 0.0 }, is_shorter)
  while attempts.pop(is_shorter) is some(so_far) {
    invariant every attempt in attempts.items() { attempt.is_from(tank, from.face) }

    if so_far.reached.face == to.face { return so_far.gates }
    facet = tank.facet(so_far.reached.face)
    for side in 0..4 {
      next = crossing.cross(tank.grid.value, facet.face, side).face
      if next == so_far.gates.last()?.face { continue }
      (start, end) = facet.outline.edge(side)
      for i, share in shares {
        (gate, at) = (Gate { face: so_far.reached.face, side, share }, start.mix(end, share))
        gone = so_far.gone + (at - so_far.reached.at).length()
        least = gone + (goal - facet.quad.lift(at)).length()
        if least > longest or gone >= (best.get((gate.face, side, i)) else longest) { continue }
        best[(gate.face, side, i)] = gone
        attempts.push(
          Attempt { gates: so_far.gates + [gate], reached: gate.entry(tank), gone, least },
          is_shorter,
        )
      }
    }
  }

  none
}

fn is_shorter(a: Attempt, b: Attempt) -> Bool { a.least < b.least }

// Slides each gate along its edge, to the line between its neighbors, as if pulling a string.
fn tighten(tank: World, from: Location, edit gates: List<Gate>, to: Location) {
  proved require joins(tank.grid.value, from.face, gates, to.face)
  claim joins(tank.grid.value, from.face, gates, to.face)

  for i in 0..gates.size {
    gate = gates[i]
    before = if i == 0 { from.at } else { gates[i - 1].entry(tank).at }
    beyond = if i + 1 == gates.size { to.at } else { gates[i + 1].exit(tank) }
    outline = tank.facet(gate.face).outline
    arrival = crossing.cross(tank.grid.value, gate.face, gate.side)
    after = tank.facet(arrival.face).outline.hinge(arrival.side, outline, gate.side).move(beyond)
    (start, end) = outline.edge(gate.side)
    slant = (end - start).cross(after - before)
    if slant.abs() < 1e-9 { continue }
    share = (before - start).cross(after - before) / slant
    gates[i].share = share.clamp(margin, 1.0 - margin)
  }
}
