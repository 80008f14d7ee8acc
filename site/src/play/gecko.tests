import random
import ../rules/crossing
import ../rules/lattice { Cell, Direction, Face }
import ./spot { Location }

// Every face within two cells of this one, found without the crossing rule.
fn faces_around(tank: World, face: Face) -> List<Face> {
  var found = List<Face>()
  for i in 0..125 {
    cell = Cell {
      x: face.cell.x + i % 5 - 2,
      y: face.cell.y + i / 5 % 5 - 2,
      z: face.cell.z + i / 25 - 2,
    }

    for outward in Direction.all {
      if tank.grid.value.is_surface(Face { cell, outward }) { found.push(Face { cell, outward }) }
    }
  }

  found
}

test "however she wanders, she never jumps, leaves her face or goes through another" {
  seed = each(1..=6)
  tank = World(seed)
  var her = Gecko(tank), rng = random.new(seed)
  for _ in 0..3000 {
    (from, first_step) = (her.spot().position(tank), her.trail.faces.size - 1)
    her.turn(rng.normal() * 0.2)
    her.walk(tank, 0.1)
    to = her.spot().position(tank)
    expect (to - from).length() < 0.11

    outline = tank.facet(her.trail.here()).outline
    for side in 0..4 { expect outline.clearance(side, her.spot().at) > -1e-9 }
    for face in faces_around(tank, her.trail.here()) {
      expect her.trail.faces[first_step..].has(face) or not tank.facet(face).quad.blocks(from, to)
    }
  }
}

test "walking straight on takes her from the soil up the glass and onto the lid" {
  tank = World(1)
  var her = Gecko(tank)
  her.turn(180.0.to_radians())
  her.walk(tank, 19.0)
  materials = Set.of(her.trail.faces.map(face => tank.facet(face).material.name))
  expect materials == Set.of(["soil", "glass", "lid"])
}

test "her prints fall on alternate sides, half a stride apart, and her tail follows her" {
  tank = World(1)
  var her = Gecko(tank)
  start = her.spot().position(tank)
  her.walk(tank, 1.3)

  // She's heading north, so her left is the west.
  expect her.prints.map(print => print.landed.position(tank).x < start.x)
    == [true, false, true, false]
  expect her.prints.all(print => print.landed.forward(tank).z < -0.8)
  expect (her.body_at(1.3).position - start).length() < 1e-6
}

test "one long glide goes over the same faces as many short steps" {
  tank = World(each(1..=3))
  for angle in 0..12 {
    var her = Gecko(tank)
    her.turn(F64(angle) * 0.53)
    (end, sides) = her.spot().glide(tank, 12.0)
    var glided = Trail(tank.grid, tank.start)
    for side in sides { _ = glided.cross(side) }
    her.walk(tank, 12.0)
    expect sides.size >= 10 and her.trail.faces == glided.faces
    expect (her.spot().position(tank) - end.position(tank)).length() < 1e-6
  }
}

test "a face whose corner she only clips is in her trail" {
  tank = World(1)
  var her = Gecko(tank)
  (from, to) = tank.facet(tank.start).outline.edge(0)
  aim = from.mix(to, 0.005) - her.spot().at
  her.turn(her.spot().heading.angle_to(aim))
  her.walk(tank, aim.length() - 0.001)
  expect her.trail.faces == [tank.start]
  her.walk(tank, track_spacing)
  expect her.trail.faces.size == 3
}

test "pouncing along a way, she never jumps, leaves her face or goes through another" {
  seed = each(1..=6)
  tank = World(seed)
  var her = Gecko(tank), rng = random.new(seed)
  for _ in 0..300 {
    (goal, _) = Spot { ..her.spot(), heading: Point.at_angle(7.0 * rng.float()) }.glide(
      tank,
      2.0 * rng.float(),
    )
    var ahead = way.between(tank, her.spot().location(), goal.location(), body_length)
      else panic("there's no way")
    faces = her.trail.faces[..her.trail.faces.size - 1] + ahead.gates.map(gate => gate.face)
    var traveled = her.traveled, has_come = false
    while not has_come {
      (from, first_step) = (her.spot().position(tank), her.trail.faces.size - 1)
      has_come = her.pounce(tank, edit ahead, 0.1)
      to = her.spot().position(tank)
      expect (to - from).length() < 0.11 and (her.body_at(0.0).position - to).length() < 1e-6

      outline = tank.facet(her.trail.here()).outline
      for side in 0..4 { expect outline.clearance(side, her.at) > -1e-9 }
      for face in faces_around(tank, her.trail.here()) {
        expect her.trail.faces[first_step..].has(face) or not tank.facet(face).quad.blocks(from, to)
      }
    }

    expect her.trail.faces == faces + [goal.face] and (her.at - goal.at).length() < 1e-5
    expect (her.traveled - traveled).is_near(ahead.length, 1e-4)
    her.walk(tank, 0.5)
  }

  expect F64(her.prints.size) == (her.traveled / (stride / 2.0)).floor()
}

test "a pounce that ends on the very edge of a face leaves her facing on into it" {
  tank = World(1)
  var her = Gecko(tank)
  arrival = crossing.cross(tank.grid.value, tank.start, each(0..4))
  outline = tank.facet(arrival.face).outline
  (from, to) = outline.edge(arrival.side)
  goal = Location { face: arrival.face, at: from.mix(to, 0.5) }
  var ahead =
    way.between(tank, her.spot().location(), goal, body_length) else panic("there's no way")
  expect her.pounce(tank, edit ahead, 1.0)
  her.walk(tank, 0.2)
  expect her.trail.faces == [tank.start, arrival.face]
  expect outline.clearance(arrival.side, her.at) > 0.15
}

test "whichever way she pounces, she doesn't land folded in two" {
  tank = World(1)
  var her = Gecko(tank)
  (goal, _) =
    Spot { ..her.spot(), heading: Point.at_angle(F64(each(0..21)) * 0.3) }.glide(tank, 1.0)
  var ahead = way.between(tank, her.spot().location(), goal.location(), body_length)
    else panic("there's no way")
  expect her.pounce(tank, edit ahead, 1.1)
  expect (her.body_at(body_length).position - her.body_at(0.0).position).length() > 1.0
}
