import math { pi }
import ../rules/hiding { Shelter }
import ../rules/lattice { Face }
import ../rules/survey { Survey }
import ./helpers { finished_hunt, lead, new_hunt, stalk_into_reach }
import ./hunt { Hunt, lure, put_cricket, shift, state_of }
import ./scent
import ./staging {
  alone_on, catch_on_her_face, creep, face_ahead, face_of, face_toward, feeds, send_crickets_away,
  start_of_42, watches,
}
import ./steering { Steering }

// She's at rest in the middle of her first face, with a cricket on each face that lies at this
// angle to her left and this far off. Its clock says what it's doing. The rest are far away.
fn among(crickets: [(F64, F64, F64)]) -> Hunt {
  var walk = alone_on(start_of_42())
  for i, (angle, distance, clock) in crickets {
    put_cricket(edit walk, i, face_toward(walk, angle, distance), clock)
  }

  walk
}

fn gap_to(walk: Hunt, insect: Cricket) -> F64 {
  (insect.position() - walk.gecko.body_at(0.0).position).length()
}

// Faces aren't all one size, so this shifts her on hers until the first cricket is just so far off.
fn stand_off(edit walk: Hunt, gap: F64) {
  (tank, her) = (walk.world.value, walk.gecko.spot())
  toward = walk.loose[0].position() - her.position(tank)
  angle = her.forward(tank)
    .cross(toward)
    .dot(tank.facet(her.face).normal)
    .atan2(her.forward(tank).dot(toward))
  shift(
    edit walk,
    if toward.length() > gap { angle } else { angle + pi },
    (toward.length() - gap).abs(),
  )
  expect gap_to(walk, walk.loose[0]).is_near(gap, 0.02)
}

fn pounce_and_land(edit walk: Hunt) {
  expect walk.can_pounce()
  walk.pounce()
  walk.advance(Steering {}, 0.25)
  expect not walk.is_pouncing()
}

test "she pounces on a cricket a cube off, on any side, even as it's about to watch, and stops there" {
  var walk = among([(each(0.0, pi, pi / 2.0, -pi / 2.0), 1.0, each(feeds, 1.4, 1.499))])
  prey = walk.loose[0]
  stand_off(edit walk, 1.0)
  pounce_and_land(edit walk)
  expect walk.catches.map(caught => (caught.step, caught.prey.face)) == [(1, prey.face)]
  walk.advance(Steering {}, 2.0)
  expect gap_to(walk, prey) < 1e-5 and walk.gecko.trail.faces == [start_of_42(), prey.face]
}

test "a pounce takes a quarter of a second, near or far, at any frame rate" {
  var walk = among([(0.0, each(1.0, 2.0), feeds)]), frames = 0
  rate = each(4, 20, 60, 144)
  walk.pounce()
  while walk.is_pouncing() {
    walk.advance(Steering {}, 1.0 / F64(rate))
    frames += 1
  }

  expect frames == rate / 4 and walk.catches.size == 1
}

test "a cricket that's three cubes ahead comes into reach at her own length" {
  var walk = among([(0.0, 3.0, feeds)])
  stand_off(edit walk, 3.0)
  expect not walk.can_pounce()
  while not walk.can_pounce() {
    expect gap_to(walk, walk.loose[0]) > 2.08
    walk.advance(creep, 0.01)
  }

  expect gap_to(walk, walk.loose[0]) <= 2.1
  pounce_and_land(edit walk)
  expect walk.catches.size == 1
}

test "with nothing to pounce on, a press changes nothing" {
  var walk = among(each([(0.0, 3.0, feeds)], [(0.0, 1.0, watches)]))
  if each(true, false) { walk.toggle_lead() } else { walk.turn_about() }
  before = state_of(walk)
  expect not walk.can_pounce()
  walk.pounce()
  expect state_of(walk) == before
}

test "a watching cricket on the next face can be pounced on once it feeds" {
  var walk = among([(0.0, 1.0, watches)])
  for _ in 0..8 {
    expect walk.loose[0].mood() == :watching and not walk.can_pounce()
    walk.pounce()
    walk.advance(Steering {}, 0.249)
  }

  walk.advance(Steering {}, 0.02)
  pounce_and_land(edit walk)
  expect walk.catches.size == 1
}

test "she can't pounce on one that's running, or through the bark" {
  var walk = among([(0.0, 1.0, watches)])
  walk.advance(creep, 0.02)
  expect walk.loose[0].mood() == :running and gap_to(walk, walk.loose[0]) < 1.5
  expect not walk.can_pounce()

  walk = alone_on(face_of(walk, :bark))
  inside = walk.gecko.trail.here()
  outside = Face { ..inside, outward: lattice.opposite(inside.outward) }
  put_cricket(edit walk, 0, outside, feeds)
  expect gap_to(walk, walk.loose[0]) < 1.5 and not walk.can_pounce()
}

test "of two in reach she catches the nearer alone, but if that's watching it bolts" {
  is_watching = each(false, true)
  var walk = among([(0.0, 1.0, if is_watching { watches } else { feeds }), (pi, 1.0, feeds)])
  (nearer, farther) = (walk.loose[0], walk.loose[1])
  stand_off(edit walk, 0.7)
  expect gap_to(walk, farther).is_near(1.2, 0.05)

  // It makes no difference which of them is the first of the six.
  if each(false, true) {
    put_cricket(edit walk, 0, farther.face, farther.clock)
    put_cricket(edit walk, 1, nearer.face, nearer.clock)
  }

  pounce_and_land(edit walk)
  expect walk.catches.map(caught => caught.prey.face)
    == [if is_watching { farther.face } else { nearer.face }]
  expect walk.loose[0].mood() == if is_watching { :running } else { :feeding }
}

test "a watching cricket that's in her way bolts, even if her snout is at the edge of its face" {
  var walk = among([(0.0, 1.0, watches), (0.0, 2.0, feeds)])
  prey = walk.loose[1]
  while face_toward(walk, 0.0, 0.01) == start_of_42() { shift(edit walk, 0.0, 0.01) }
  pounce_and_land(edit walk)
  expect walk.catches.map(caught => caught.prey.face) == [prey.face]
  expect walk.loose[0].mood() == :running
}

test "another cricket that looks up in the middle of a pounce bolts" {
  var walk = among([(0.0, 1.0, 1.4), (pi, 2.0, 1.4)])
  pounce_and_land(edit walk)
  expect walk.catches.size == 1 and walk.loose[0].mood() == :running
}

test "a pounce ends her lead or an about-turn as it begins" {
  var walk = among([(pi / 2.0, 1.0, feeds)])
  if each(true, false) { walk.toggle_lead() } else { walk.turn_about() }
  walk.advance(Steering {}, 0.1)
  prey = walk.loose[0]
  walk.pounce()
  expect not walk.is_leading
  walk.advance(Steering {}, 2.0)
  expect walk.catches.map(caught => caught.prey.face) == [prey.face]
  expect gap_to(walk, prey) < 1e-5
}

test "she pounces on a cricket that's on her own face while she leads" {
  var walk = among([(0.0, 0.0, feeds)])
  walk.toggle_lead()
  walk.advance(Steering {}, each(0.0, 0.1))
  pounce_and_land(edit walk)
  expect walk.catches.map(caught => caught.step) == [0]
}

test "steering, turning about, leading and another pounce do nothing until she lands" {
  var walk = among([(0.0, 1.0, feeds), (pi, 2.0, feeds)])
  walk.pounce()
  var undisturbed = copy walk
  for _ in 0..5 {
    expect not walk.can_pounce()
    walk.pounce()
    walk.turn_about()
    walk.toggle_lead()
    expect state_of(walk) == state_of(undisturbed)
    walk.advance(Steering { pace: 1.7, turn: 1.0 }, 0.05)
    undisturbed.advance(Steering {}, 0.05)
  }

  expect state_of(walk) == state_of(undisturbed) and walk.catches.size == 1
  walk.advance(Steering { pace: 1.0 }, 0.25)
  expect walk.gecko.traveled > undisturbed.gecko.traveled + 0.4
}

test "a pounce at nothing leaves her leading, so tank 42 is still 103 faces" {
  var walk = new_hunt(42)
  walk.toggle_lead()
  walk.pounce()
  while walk.is_leading { walk.advance(Steering {}, 0.25) }
  for _ in 0..4 {
    walk.advance(Steering {}, 2.0)
    lead(edit walk)
  }

  expect walk.has_found_all() and walk.gecko.trail.faces.size == 103
}

test "a pounce on the last cricket ends the game, once she has landed" {
  var walk = finished_hunt(42)
  lure(edit walk, start_of_42())
  catch_on_her_face(edit walk, 5)
  put_cricket(edit walk, 0, face_ahead(walk), feeds)
  prey = walk.loose[0]
  walk.pounce()
  while not walk.is_over() { walk.advance(Steering {}, 0.02) }
  expect walk.catches.size == 6 and gap_to(walk, prey) < 1e-5
}

test "a pounce over the fifth hiding place isn't cut short, and finds it" {
  var start = new_hunt(42), overshot = 0
  tank = start.world
  for shelter in Shelter.all.filter(other => other != :log) {
    lure(edit start, face_of(start, shelter))
    lure(edit start, tank.start)
  }

  route = scent.route(tank.value, tank.start, [face_of(start, :log)])
  lure(edit start, route[route.size - 3])
  send_crickets_away(edit start)
  expect start.unfound().map(place => place.shelter) == [:log]
  for face in Survey.until(
    tank.grid,
    start.gecko.trail.here(),
    (_, crossings) => crossings == 4,
  ).faces {
    if not tank.value.facet(face).is_cricket_ground() { continue }
    var walk = copy start
    put_cricket(edit walk, 0, face, feeds)
    if not walk.can_pounce() { continue }
    pounce_and_land(edit walk)
    expect walk.catches.size == 1
    if walk.has_found_all() and walk.finds[4].step < walk.catches[0].step { overshot += 1 }
  }

  expect overshot > 0
}

test "pouncing whenever she can catches all six, each where it stood, a quarter of a second later" {
  set_time_limit(10m)
  var walk = new_hunt(each(1..=200))
  while not walk.loose.is_empty() {
    _ = stalk_into_reach(edit walk)
    if walk.loose.is_empty() { break }
    before = copy walk
    pounce_and_land(edit walk)
    prey = before.loose.first_where(insect => gap_to(walk, insect) < 1e-5)
      else panic("she isn't where a cricket stood")
    expect prey.mood() is :feeding | :about_to_look_up
    expect gap_to(before, prey) - 1e-5 < walk.gecko.traveled - before.gecko.traveled < 2.10001
    expect walk.catches.any(caught => caught.prey.origin == prey.origin)
  }
}
