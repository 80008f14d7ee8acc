import random { Rng }
import ../rules/lattice { Cell }
import ../rules/survey { Survey }
import ./spot { Spot }

fn anywhere_on(tank: World, face: Face, edit rng: Rng) -> Location {
  [a, b, c, d] = tank.facet(face).outline.corners
  across = rng.float()
  Location { face, at: a.mix(b, across).mix(d.mix(c, across), rng.float()) }
}

fn middle_of(tank: World, face: Face) -> Location {
  Location { face, at: tank.facet(face).outline.center() }
}

test "from every face, a way is found that's as short as walking straight there, within 0.05" {
  set_time_limit(120s)
  tank = World(each(1, 2, 42, 127))
  var rng = random.new(1)
  for face in Survey(tank.grid, tank.start).faces {
    from = anywhere_on(tank, face, edit rng)
    (heading, distance) = (Point.at_angle(7.0 * rng.float()), 2.05 * rng.float().sqrt())
    (end, _) = Spot { face, at: from.at, heading }.glide(tank, distance)
    to = end.location()
    found = between(tank, from, to, 2.1) else panic("none was found")
    expect found.length < distance + 0.05
    expect found.length > (to.position(tank) - from.position(tank)).length() - 1e-9
  }
}

// The middle of a face of the lid, which is flat and ruled in whole cubes.
fn on_lid(tank: World, x: Int, z: Int) -> Location {
  middle_of(tank, Face { cell: Cell { x, y: grid.height, z }, outward: :down })
}

test "over a flat surface, a way is a straight line, and there's none past the limit" {
  tank = World(42)
  (x, z) = (each(-3..=3), each(-3..=3))
  straight = F64(x * x + z * z).sqrt()
  (from, to) = (on_lid(tank, 5, 13), on_lid(tank, 5 + x, 13 + z))
  found = between(tank, from, to, straight + 0.001) else panic("none was found")
  expect found.length.is_near(straight, 0.001) and found.gates.size == x.abs() + z.abs()
  expect between(tank, from, to, straight - 0.001) is none
}

test "the other side of the bark is close, but there's no short way to it" {
  tank = World(42)
  inside = tank.hiding_places.first_where(place => place.shelter == :bark)?.face
    else panic("no such place")
  from = middle_of(tank, inside)
  to = middle_of(tank, Face { ..inside, outward: lattice.opposite(inside.outward) })
  expect (to.position(tank) - from.position(tank)).length() < 1.5
  expect between(tank, from, to, 2.1) is none and between(tank, from, to, 9.0) is not none
}
