import random
import ../geometry/space { Vector }
import ../rules/lattice
import ../rules/survey { Survey }
import ../terrarium/plan { Material }
import ../terrarium/world { Seed }
import ./helpers {
  crossings_between, finished_hunt, lead, new_hunt, stalk, stalk_into_reach, wandered_hunt,
}
import ./steering { Control }

test "she can really walk to all five hiding places, in every terrarium" {
  set_time_limit(10m)
  walk = finished_hunt(each(1..=world.seed_count))
  expect walk.has_found_all() and Shelter.all.all(shelter => walk.has_found(shelter))
  for find in walk.finds {
    (there, here) = (face_of(walk, find.shelter), walk.gecko.trail.faces[find.step])
    corners = [0, 1, 2, 3].count(i => [0, 1, 2, 3].any(j => here.corner(i) == there.corner(j)))
    expect here == there or corners == 2
    expect walk.world.plan.part_under(here) == walk.world.plan.part_under(there)
  }
}

test "patient stalking, with the keys alone, catches all six in every terrarium" {
  set_time_limit(15m)
  var walk = new_hunt(each(1..=world.seed_count))
  _ = stalk(edit walk, 6)
  expect walk.loose.is_empty() and Set.of(walk.catches.map(caught => caught.prey.origin)).size == 6
  expect walk.catches.all(caught => walk.gecko.trail.faces[caught.step] == caught.prey.face)
}

fn face_of(walk: Hunt, shelter: Shelter) -> Face {
  walk.world.hiding_places.first_where(place => place.shelter == shelter)?.face
    else panic("no such place")
}

fn faces_beside(walk: Hunt, face: Face) -> List<Face> {
  [0, 1, 2, 3].map(side => crossing.cross(walk.world.grid.value, face, side).face)
}

// Lays a scent to any face, and has her follow it until her snout is there. She stops dead.
fn lure(edit walk: Hunt, goal: Face) {
  walk.scent = scent.route(walk.world.value, walk.gecko.trail.here(), [goal])
  while walk.gecko.trail.here() != goal {
    walk.is_leading = true
    walk.advance(Steering {}, longest_tick)
  }

  walk.is_leading = false
  walk.speed = 0.0
}

// A cricket's clock, as it begins to feed and as it begins to watch.
pub const feeds = 0.0
pub const watches = 1.5

// Moves one of the loose crickets, so that there are still the same six.
pub fn put_cricket(edit walk: Hunt, i: Int, face: Face, clock: F64) {
  walk.loose[i] = cricket.resettled(walk.loose[i], face, clock)
}

// The same walk, in a game where she hasn't caught a cricket yet.
pub fn with_all_six_loose(walk: Hunt) -> Hunt {
  Hunt { ..walk, loose: release.crickets(walk.world), catches: [] }
}

// Moves every loose cricket to the ground that's farthest from her.
pub fn send_crickets_away(edit walk: Hunt) {
  far = Survey(walk.world.grid, walk.gecko.trail.here()).faces
      .last_where(face => walk.world.value.facet(face).is_cricket_ground())
    else panic("there's no cricket ground")
  for i in 0..walk.loose.size { put_cricket(edit walk, i, far, walk.loose[i].clock) }
}

fn on_the_bark_beside_the_leaf(seed: Int) -> Hunt {
  var walk = new_hunt(seed)
  leaf = face_of(walk, :leaf)
  bark = faces_beside(walk, leaf).first_where(face => walk.world.plan.material_of(face) == :bark)
    else panic("no bark is beside it")
  lure(edit walk, bark)
  ground = walk.world.grid.value
  expect walk.gecko.trail.faces.all(face => ground.part_at(face.cell) != ground.part_at(leaf.cell))
  walk
}

test "she doesn't find the leaf from the bark beside it, but does on crossing to its own face" {
  var walk = on_the_bark_beside_the_leaf(each(74, 79, 924))
  expect walk.finds == []
  lure(edit walk, face_of(walk, :leaf))
  expect walk.finds == [Find { shelter: :leaf, step: walk.gecko.trail.faces.size - 1 }]
}

test "from the bark beside the leaf, letting her lead ends in a find" {
  var walk = on_the_bark_beside_the_leaf(each(74, 79, 924))
  lead(edit walk)
  expect walk.finds.map(find => walk.gecko.trail.faces[find.step]) == [face_of(walk, :leaf)]
  expect not walk.is_leading
}

test "she finds the ledge from the stone's rim" {
  var walk = new_hunt(13)
  under = face_of(walk, :ledge)
  rim = faces_beside(walk, under).first_where(face => face.cell == under.cell)
    else panic("it isn't at the rim")
  lure(edit walk, rim)
  expect walk.finds == [Find { shelter: :ledge, step: walk.gecko.trail.faces.size - 1 }]
}

test "she stops leading at each hiding place, and finds it only once" {
  var walk = new_hunt(1)
  lead(edit walk)
  expect walk.finds.size == 1 and not walk.is_leading
  for _ in 0..40 { walk.advance(Steering { pace: 0.35, turn: 1.0 }, 0.25) }
  expect walk.finds.size == 1
}

test "steering takes the lead back" {
  var walk = new_hunt(1)
  walk.toggle_lead()
  walk.advance(Steering { pace: 1.0 }, 0.1)
  expect not walk.is_leading
}

test "once she has found them all and no cricket is left, her trail is finished" {
  var walk = finished_hunt(1)
  _ = stalk(edit walk, 6)
  faces = copy walk.gecko.trail.faces
  walk.toggle_lead()
  walk.advance(Steering { pace: 1.0 }, 2.0)
  expect walk.is_over() and walk.gecko.trail.faces == faces
}

test "at the fifth find she stops dead, and then can be steered, but won't lead" {
  var walk = finished_hunt(42, rests: true)
  traveled = walk.gecko.traveled
  expect walk.gecko.trail.faces.size == 103 and walk.finds[4].step == 102 and not walk.is_over()
  walk.toggle_lead()
  walk.advance(Steering {}, 2.0)
  expect not walk.is_leading and walk.gecko.traveled == traveled
  walk.advance(Steering { pace: 1.0 }, 2.0)
  expect walk.gecko.trail.faces.size > 103
}

test "however long she rests at each find, being led through tank 42 catches nothing" {
  var walk = new_hunt(42), rng = random.new(each(0..200))
  for _ in 0..5 {
    for _ in 0..rng.below(60) { walk.advance(Steering {}, 0.25) }
    lead(edit walk)
  }

  expect walk.has_found_all() and walk.catches.is_empty()
}

type Play = walk | hurry | left | right | rest | about | taste | lead | pounce
type Plays = List<Play> where it.size <= 60

// The proofs cover only calls that return, so this looks for a panic, or somewhere to get stuck.
test "whatever the player has done, she can still lead to all five, and stalk all six" (
  seed: Seed,
  plays: Plays,
) {
  set_time_limit(5m)
  var walk = new_hunt(seed)
  for play in plays {
    var held = List<Control>()
    match play {
      :walk => held = [:ahead]
      :hurry => held = [:ahead, :hurry]
      :left => held = [:left]
      :right => held = [:ahead, :right]
      :rest => {}
      :about => walk.turn_about()
      :taste => walk.taste_air()
      :lead => walk.toggle_lead()
      :pounce => walk.pounce()
    }

    walk.advance(steering.from_keys(held), if play is :walk | :hurry { 2.0 } else { 0.5 })
  }

  if walk.is_leading { walk.toggle_lead() }
  for _ in 0..5 { lead(edit walk) }
  expect walk.has_found_all() and Shelter.all.all(shelter => walk.has_found(shelter))
  _ = stalk(edit walk, 6)
  expect walk.is_over() and walk.catches.size == 6
}

// She's at rest on this face of tank 42, and the crickets are far away.
fn alone_on(face: Face) -> Hunt {
  var walk = new_hunt(42)
  lure(edit walk, face)
  send_crickets_away(edit walk)
  walk
}

fn start_of_42() -> Face { World(42).start }

fn distance_to(walk: Hunt, face: Face) -> Int {
  crossings_between(walk.world.value, walk.gecko.trail.here(), face)
}

// The first face of this material that's so many crossings from her.
fn face_at(walk: Hunt, material: Material, crossings: Int) -> Face {
  Survey(walk.world.grid, walk.gecko.trail.here()).faces.first_where(
    face => walk.world.plan.material_of(face) == material and distance_to(walk, face) == crossings
  ) else panic("there's no such face")
}

const creep = Steering { pace: 0.35 }

test "a watching cricket bolts if she's steered at six crossings, and settles nine from her" {
  var walk = alone_on(start_of_42())
  put_cricket(edit walk, 0, face_at(walk, :soil, 6), watches)
  walk.advance(creep, 0.02)
  expect walk.loose[0].mood() == :running
  while walk.loose[0].mood() == :running { walk.advance(Steering {}, 0.02) }
  expect distance_to(walk, walk.loose[0].face) == 9 and walk.loose[0].mood() == :feeding
}

test "it bolts if she's turned about or led, too" {
  var walk = alone_on(start_of_42())
  put_cricket(edit walk, 0, face_at(walk, :soil, 6), watches)
  if each(true, false) { walk.turn_about() } else { walk.toggle_lead() }
  walk.advance(Steering {}, 0.02)
  expect walk.loose[0].mood() == :running
}

test "it doesn't bolt if she's steered at seven" {
  var walk = alone_on(start_of_42())
  face = face_at(walk, :soil, 7)
  put_cricket(edit walk, 0, face, watches)
  walk.advance(creep, 0.2)
  expect distance_to(walk, face) == 7 and walk.loose[0].mood() == :watching
}

test "it doesn't bolt at two with the controls let go, even while she glides to a stop" {
  var walk = alone_on(start_of_42())
  walk.advance(Steering { pace: 1.7 }, 0.4)
  put_cricket(edit walk, 0, face_at(walk, :soil, 2), watches)
  traveled = walk.gecko.traveled
  walk.advance(Steering {}, 1.9)
  expect walk.gecko.traveled > traveled + 0.2 and walk.loose[0].mood() == :watching
}

test "it doesn't bolt if she's steered at two along the glass" {
  var walk = alone_on(face_at(new_hunt(42), :glass, 5))
  face = face_at(walk, :soil, 2)
  put_cricket(edit walk, 0, face, watches)
  walk.advance(creep, 0.2)
  expect walk.whereabouts() == "Sideways on the glass" and distance_to(walk, face) == 2
  expect walk.loose[0].mood() == :watching
}

test "a cricket that's feeding, or about to look up, doesn't bolt until it watches" {
  var walk = alone_on(start_of_42())
  put_cricket(edit walk, 0, face_at(walk, :soil, 4), feeds)
  for _ in 0..14 {
    walk.advance(Steering { pace: 0.35, turn: 1.0 }, 0.1)
    expect walk.loose[0].mood() is :feeding | :about_to_look_up
  }

  walk.advance(Steering { pace: 0.35, turn: 1.0 }, 0.15)
  expect walk.loose[0].mood() == :running
}

test "two that bolt together settle out of step" {
  var walk = alone_on(start_of_42())
  for i in 0..2 { put_cricket(edit walk, i, face_at(walk, :soil, 6), watches) }
  walk.advance(creep, 0.02)
  walk.advance(Steering {}, 1.0)
  expect walk.loose[..2].all(insect => insect.mood() == :feeding)
  expect (walk.loose[0].clock - walk.loose[1].clock).abs() > 0.075
}

// The next face that she'd come to if she walked straight on.
fn face_ahead(walk: Hunt) -> Face {
  var her = copy walk.gecko
  while her.trail.here() == walk.gecko.trail.here() { her.walk(walk.world.value, 0.04) }
  her.trail.here()
}

fn steer_to_next_face(edit walk: Hunt) {
  here = walk.gecko.trail.here()
  while walk.gecko.trail.here() == here { walk.advance(Steering { pace: 1.0 }, 0.02) }
}

test "she catches a feeding cricket as her snout comes to its face, and not before" {
  var walk = alone_on(start_of_42())
  face = face_ahead(walk)
  put_cricket(edit walk, 0, face, each(feeds, 1.0))
  walk.advance(Steering {}, 0.1)
  expect walk.catches.is_empty()
  steer_to_next_face(edit walk)
  expect walk.loose.size == 5
  expect walk.catches.map(caught => (caught.step, caught.prey.face)) == [(1, face)]
}

test "she doesn't catch a cricket on a face that she has left" {
  var walk = new_hunt(42)
  while walk.gecko.trail.faces.size < 3 { steer_to_next_face(edit walk) }
  put_cricket(edit walk, 0, walk.gecko.trail.faces[0], feeds)
  walk.advance(Steering { pace: 1.0 }, 1.0)
  expect walk.catches.is_empty() and walk.loose.size == 6
}

test "she catches both of two that share a face" {
  var walk = alone_on(start_of_42())
  for i in 0..2 { put_cricket(edit walk, i, face_ahead(walk), feeds) }
  steer_to_next_face(edit walk)
  expect walk.loose.size == 4 and walk.catches.map(caught => caught.step) == [1, 1]
}

test "she catches a watching cricket by stepping off the glass onto its face" {
  var walk = alone_on(face_at(new_hunt(42), :glass, 6))
  walk.turn_about()
  walk.advance(Steering {}, 2.0)
  while walk.world.plan.material_of(face_ahead(walk)) == :glass { steer_to_next_face(edit walk) }
  put_cricket(edit walk, 0, face_ahead(walk), watches)
  steer_to_next_face(edit walk)
  expect walk.catches.map(caught => caught.prey.mood()) == [:watching]
}

test "she doesn't catch a cricket that's running, even on her own face" {
  var walk = alone_on(start_of_42())
  put_cricket(edit walk, 0, walk.gecko.trail.here(), watches)

  // Leading frightens it, and catches nothing.
  walk.toggle_lead()
  walk.advance(Steering {}, 0.001)
  walk.advance(creep, 0.02)
  expect walk.loose[0].mood() == :running and walk.loose[0].face == walk.gecko.trail.here()
  walk.advance(Steering {}, 2.0)
  expect walk.catches.is_empty()
}

test "she catches nothing while she leads, but does once she's steered on that face" {
  var walk = alone_on(start_of_42())
  walk.toggle_lead()
  put_cricket(edit walk, 0, walk.scent[1], feeds)
  while walk.gecko.trail.faces.size == 1 { walk.advance(Steering {}, 0.02) }
  walk.advance(Steering {}, 0.04)
  expect walk.catches.is_empty() and walk.loose[0].face == walk.gecko.trail.here()
  walk.advance(creep, 0.02)
  expect walk.catches.map(caught => caught.step) == [1]
}

test "a cricket on the other side of the bark is eight crossings away, so nothing happens" {
  var walk = alone_on(face_of(new_hunt(42), :bark))
  inside = walk.gecko.trail.here()
  outside = Face { ..inside, outward: lattice.opposite(inside.outward) }
  put_cricket(edit walk, 0, outside, watches)
  walk.advance(creep, 0.2)
  expect walk.gecko.trail.here() == inside and distance_to(walk, outside) == 8
  expect walk.catches.is_empty() and walk.loose[0].mood() == :watching
  expect walk.mood_nearby() == :watching
}

test "crickets never block her or change her route" {
  seed = each(1..=6)
  var alone = new_hunt(seed), rng = random.new(seed)
  catch_on_her_face(edit alone, 6)
  var walk = with_all_six_loose(alone)
  for i in 0..300 {
    asked = if i % 20 < 5 { Steering {} } else { Steering { pace: 1.7, turn: rng.float() - 0.5 } }
    if i % 20 == 0 {
      walk.toggle_lead()
      alone.toggle_lead()
    }

    walk.advance(asked, 0.5)
    alone.advance(asked, 0.5)
    if alone.has_found_all() { break }
    expect walk.gecko == alone.gecko
  }
}

test "after the fifth find, the scent leads to the nearest cricket, and follows it as it moves" {
  var walk = finished_hunt(each(42, 1, 2, 3))
  walk.taste_air()
  nearest = walk.loose.map(insect => distance_to(walk, insect.face)).min()
  expect walk.scent[0] == walk.gecko.trail.here() and walk.scent.size - 1 == nearest
  i = walk.loose.find_where(insect => insect.face == walk.scent.last()) else panic("no cricket")
  var ends = Set<Face>()
  for _ in 0..59 {
    walk.advance(Steering {}, 0.25)
    expect walk.scent_seconds > 0.0 and walk.scent.last() == walk.loose[i].face
    ends.add(walk.loose[i].face)
  }

  expect ends.size > 1
}

test "the scent follows a cricket that bolts, and ends when its cricket is caught" {
  var walk = finished_hunt(42)
  lure(edit walk, start_of_42())
  send_crickets_away(edit walk)
  put_cricket(edit walk, 1, face_ahead(walk), watches)
  walk.taste_air()
  walk.advance(creep, 0.02)
  walk.advance(Steering {}, 2.0)
  expect walk.scent.size == 10 and walk.scent.last() == walk.loose[1].face

  put_cricket(edit walk, 1, face_ahead(walk), feeds)
  steer_to_next_face(edit walk)
  expect walk.catches.size == 1 and walk.scent_seconds == 0.0
}

test "of the settled crickets within eight crossings, the one that's most awake is told of" {
  var walk = alone_on(start_of_42())
  put_cricket(edit walk, 0, face_at(walk, :soil, 9), watches)
  put_cricket(edit walk, 1, face_at(walk, :soil, 2), watches)
  walk.advance(creep, 0.02)
  expect walk.loose[1].mood() == :running and walk.mood_nearby() is none
  for i, (crossings, clock, title) in [
    (1, 0.9, "feeding"),
    (7, 1.0, "about to look up"),
    (8, watches, "watching"),
  ] {
    put_cricket(edit walk, 2 + i, face_at(walk, :soil, crossings), clock)
    expect walk.mood_nearby()?.title == title
  }
}

// So many crickets come to her face, where she catches them at once.
pub fn catch_on_her_face(edit walk: Hunt, count: Int) {
  total = walk.catches.size + count
  send_crickets_away(edit walk)
  for i in 0..count { put_cricket(edit walk, i, walk.gecko.trail.here(), feeds) }
  walk.advance(Steering {}, 0.0)
  expect walk.catches.size == total
}

// She catches her first cricket on the 40th face, and comes round to that face again as the 44th.
pub fn catch_and_return() -> Hunt {
  var walk = alone_on(start_of_42())
  while walk.gecko.trail.faces.size < 39 { walk.advance(Steering { pace: 0.35, turn: 1.0 }, 0.002) }
  put_cricket(edit walk, 0, face_ahead(walk), feeds)
  steer_to_next_face(edit walk)
  face = walk.gecko.trail.here()
  while walk.gecko.trail.faces.size < 44 {
    beside = faces_beside(walk, face)[0]
    lure(edit walk, if walk.gecko.trail.here() == face { beside } else { face })
  }

  expect walk.gecko.trail.faces[39] == face and walk.gecko.trail.faces[43] == face
  walk
}

// She's at rest in the middle of her first face, with a cricket on each face that lies at this
// angle to her left and this far off. Its clock says what it's doing. The rest are far away.
fn among(crickets: [(F64, F64, F64)]) -> Hunt {
  var walk = alone_on(start_of_42())
  for i, (angle, distance, clock) in crickets {
    put_cricket(edit walk, i, face_toward(walk, angle, distance), clock)
  }

  walk
}

fn face_toward(walk: Hunt, angle: F64, distance: F64) -> Face {
  var her = copy walk.gecko
  her.turn(angle)
  her.walk(walk.world.value, distance)
  her.trail.here()
}

fn gap_to(walk: Hunt, insect: Cricket) -> F64 {
  (insect.position() - walk.gecko.body_at(0.0).position).length()
}

// Faces aren't all one size, so this shifts her on hers until the first cricket is just so far off.
fn stand_off(edit walk: Hunt, gap: F64) {
  (tank, her) = (walk.world.value, walk.gecko.spot())
  toward = walk.loose[0].position() - her.position(tank)
  angle = her.forward(tank)
    .cross(toward)
    .dot(tank.facet(her.face).normal)
    .atan2(her.forward(tank).dot(toward))
  turn = if toward.length() > gap { angle } else { angle + pi }
  walk.gecko.turn(turn)
  walk.gecko.walk(tank, (toward.length() - gap).abs())
  walk.gecko.turn(-turn)
  expect walk.gecko.trail.here() == her.face and gap_to(walk, walk.loose[0]).is_near(gap, 0.02)
}

// A cricket's random numbers can't be compared, so neither can a whole game.
data State { her: Gecko, is_leading: Bool, turning_about: F64, crickets: List<(Vector, Mood)> }

fn state_of(walk: Hunt) -> State {
  crickets = walk.loose.map(insect => (insect.position(), insect.mood()))
  State {
    her: walk.gecko,
    is_leading: walk.is_leading,
    turning_about: walk.turning_about,
    crickets,
  }
}

fn pounce_and_land(edit walk: Hunt) {
  expect walk.can_pounce()
  walk.pounce()
  walk.advance(Steering {}, 0.25)
  expect not walk.is_pouncing()
}

test "she pounces on a cricket a cube off, on any side, even as it's about to watch, and stops there" {
  var walk = among([(each(0.0, pi, pi / 2.0, -pi / 2.0), 1.0, each(0.0, 1.4, 1.499))])
  prey = walk.loose[0]
  stand_off(edit walk, 1.0)
  pounce_and_land(edit walk)
  expect walk.catches.map(caught => (caught.step, caught.prey.face)) == [(1, prey.face)]
  walk.advance(Steering {}, 2.0)
  expect gap_to(walk, prey) < 1e-5 and walk.gecko.trail.faces == [start_of_42(), prey.face]
}

test "a pounce takes a quarter of a second, near or far, at any frame rate" {
  var walk = among([(0.0, each(1.0, 2.0), 0.0)]), frames = 0
  rate = each(4, 20, 60, 144)
  walk.pounce()
  while walk.is_pouncing() {
    walk.advance(Steering {}, 1.0 / F64(rate))
    frames += 1
  }

  expect frames == rate / 4 and walk.catches.size == 1
}

test "a cricket that's three cubes ahead comes into reach at her own length" {
  var walk = among([(0.0, 3.0, 0.0)])
  stand_off(edit walk, 3.0)
  expect not walk.can_pounce()
  while not walk.can_pounce() {
    expect gap_to(walk, walk.loose[0]) > 2.08
    walk.advance(creep, 0.01)
  }

  expect gap_to(walk, walk.loose[0]) <= 2.1
  pounce_and_land(edit walk)
  expect walk.catches.size == 1
}

test "with nothing to pounce on, a press changes nothing" {
  var walk = among(each([(0.0, 3.0, 0.0)], [(0.0, 1.0, 1.5)]))
  if each(true, false) { walk.toggle_lead() } else { walk.turn_about() }
  before = state_of(walk)
  expect not walk.can_pounce()
  walk.pounce()
  expect state_of(walk) == before
}

test "a watching cricket on the next face can be pounced on once it feeds" {
  var walk = among([(0.0, 1.0, 1.5)])
  for _ in 0..8 {
    expect walk.loose[0].mood() == :watching and not walk.can_pounce()
    walk.pounce()
    walk.advance(Steering {}, 0.249)
  }

  walk.advance(Steering {}, 0.02)
  pounce_and_land(edit walk)
  expect walk.catches.size == 1
}

test "she can't pounce on one that's running, or through the bark" {
  var walk = among([(0.0, 1.0, 1.5)])
  walk.advance(creep, 0.02)
  expect walk.loose[0].mood() == :running and gap_to(walk, walk.loose[0]) < 1.5
  expect not walk.can_pounce()

  walk = alone_on(face_of(walk, :bark))
  inside = walk.gecko.trail.here()
  outside = Face { ..inside, outward: lattice.opposite(inside.outward) }
  put_cricket(edit walk, 0, outside, feeds)
  expect gap_to(walk, walk.loose[0]) < 1.5 and not walk.can_pounce()
}

test "of two in reach she catches the nearer alone, but if that's watching it bolts" {
  is_watching = each(false, true)
  var walk = among([(0.0, 1.0, if is_watching { 1.5 } else { 0.0 }), (pi, 1.0, 0.0)])
  (nearer, farther) = (walk.loose[0], walk.loose[1])
  stand_off(edit walk, 0.7)
  expect gap_to(walk, farther).is_near(1.2, 0.05)

  // It makes no difference which of them is the first of the six.
  if each(false, true) {
    put_cricket(edit walk, 0, farther.face, farther.clock)
    put_cricket(edit walk, 1, nearer.face, nearer.clock)
  }

  pounce_and_land(edit walk)
  expect walk.catches.map(caught => caught.prey.face)
    == [if is_watching { farther.face } else { nearer.face }]
  expect walk.loose[0].mood() == if is_watching { :running } else { :feeding }
}

test "a watching cricket that's in her way bolts, even if her snout is at the edge of its face" {
  var walk = among([(0.0, 1.0, 1.5), (0.0, 2.0, 0.0)])
  prey = walk.loose[1]
  while face_toward(walk, 0.0, 0.01) == start_of_42() { walk.gecko.walk(walk.world.value, 0.01) }
  pounce_and_land(edit walk)
  expect walk.catches.map(caught => caught.prey.face) == [prey.face]
  expect walk.loose[0].mood() == :running
}

test "another cricket that looks up in the middle of a pounce bolts" {
  var walk = among([(0.0, 1.0, 1.4), (pi, 2.0, 1.4)])
  pounce_and_land(edit walk)
  expect walk.catches.size == 1 and walk.loose[0].mood() == :running
}

test "a pounce ends her lead or an about-turn as it begins" {
  var walk = among([(pi / 2.0, 1.0, 0.0)])
  if each(true, false) { walk.toggle_lead() } else { walk.turn_about() }
  walk.advance(Steering {}, 0.1)
  prey = walk.loose[0]
  walk.pounce()
  expect not walk.is_leading
  walk.advance(Steering {}, 2.0)
  expect walk.catches.map(caught => caught.prey.face) == [prey.face]
  expect gap_to(walk, prey) < 1e-5
}

test "she pounces on a cricket that's on her own face while she leads" {
  var walk = among([(0.0, 0.0, 0.0)])
  walk.toggle_lead()
  walk.advance(Steering {}, each(0.0, 0.1))
  pounce_and_land(edit walk)
  expect walk.catches.map(caught => caught.step) == [0]
}

test "steering, turning about, leading and another pounce do nothing until she lands" {
  var walk = among([(0.0, 1.0, 0.0), (pi, 2.0, 0.0)])
  walk.pounce()
  var undisturbed = copy walk
  for _ in 0..5 {
    expect not walk.can_pounce()
    walk.pounce()
    walk.turn_about()
    walk.toggle_lead()
    expect state_of(walk) == state_of(undisturbed)
    walk.advance(Steering { pace: 1.7, turn: 1.0 }, 0.05)
    undisturbed.advance(Steering {}, 0.05)
  }

  expect state_of(walk) == state_of(undisturbed) and walk.catches.size == 1
  walk.advance(Steering { pace: 1.0 }, 0.25)
  expect walk.gecko.traveled > undisturbed.gecko.traveled + 0.4
}

test "a pounce at nothing leaves her leading, so tank 42 is still 103 faces" {
  var walk = new_hunt(42)
  walk.toggle_lead()
  walk.pounce()
  while walk.is_leading { walk.advance(Steering {}, 0.25) }
  for _ in 0..4 {
    walk.advance(Steering {}, 2.0)
    lead(edit walk)
  }

  expect walk.has_found_all() and walk.gecko.trail.faces.size == 103
}

test "a pounce on the last cricket ends the game, once she has landed" {
  var walk = finished_hunt(42)
  lure(edit walk, start_of_42())
  catch_on_her_face(edit walk, 5)
  put_cricket(edit walk, 0, face_ahead(walk), feeds)
  prey = walk.loose[0]
  walk.pounce()
  while not walk.is_over() { walk.advance(Steering {}, 0.02) }
  expect walk.catches.size == 6 and gap_to(walk, prey) < 1e-5
}

test "a pounce over the fifth hiding place isn't cut short, and finds it" {
  var start = new_hunt(42), overshot = 0
  tank = start.world
  for shelter in Shelter.all.filter(other => other != :log) {
    lure(edit start, face_of(start, shelter))
    lure(edit start, tank.start)
  }

  route = scent.route(tank.value, tank.start, [face_of(start, :log)])
  lure(edit start, route[route.size - 3])
  send_crickets_away(edit start)
  expect start.unfound().map(place => place.shelter) == [:log]
  for face in Survey.until(
    tank.grid,
    start.gecko.trail.here(),
    (_, crossings) => crossings == 4,
  ).faces {
    if not tank.value.facet(face).is_cricket_ground() { continue }
    var walk = copy start
    put_cricket(edit walk, 0, face, feeds)
    if not walk.can_pounce() { continue }
    pounce_and_land(edit walk)
    expect walk.catches.size == 1
    if walk.has_found_all() and walk.finds[4].step < walk.catches[0].step { overshot += 1 }
  }

  expect overshot > 0
}

// Where she and the crickets have got to, after wandering, stalking three and leading twice.
fn outcome_without_pouncing(seed: Int) -> Text {
  var walk = wandered_hunt(seed, 20)
  walk.turn_about()
  _ = stalk(edit walk, 3)
  for _ in 0..2 { lead(edit walk) }
  traveled = [walk.gecko.traveled] + walk.loose.map(insect => insect.traveled)
  steps = walk.finds.map(find => find.step) + walk.catches.map(caught => caught.step)
  "{walk.gecko.trail.faces.size} faces, {walk.gecko.prints.size} prints, "
    + "{steps.map(step => "{step}").join(" ")}, {traveled.map(far => far.to_fixed(3)).join(" ")}"
}

// These were recorded before she could pounce.
test "a game without a pounce goes just as before" {
  expect [1, 42, 127].map(outcome_without_pouncing) == [
    "212 faces, 497 prints, 184 211 95 126 173, 159.084 19.381 17.285 11.046",
    "180 faces, 464 prints, 161 179 96 116 140, 148.622 24.519 8.009 15.179",
    "230 faces, 566 prints, 208 229 109 141 198, 181.305 19.111 14.559 19.220",
  ]
}

test "pouncing whenever she can catches all six, each where it stood, a quarter of a second later" {
  set_time_limit(10m)
  var walk = new_hunt(each(1..=200))
  while not walk.loose.is_empty() {
    _ = stalk_into_reach(edit walk)
    if walk.loose.is_empty() { break }
    before = copy walk
    pounce_and_land(edit walk)
    prey = before.loose.first_where(insect => gap_to(walk, insect) < 1e-5)
      else panic("she isn't where a cricket stood")
    expect prey.mood() is :feeding | :about_to_look_up
    expect gap_to(before, prey) - 1e-5 < walk.gecko.traveled - before.gecko.traveled < 2.10001
    expect walk.catches.any(caught => caught.prey.origin == prey.origin)
  }
}

// Has her pounce on a cricket that's put somewhere near, if that's in reach.
pub fn pounce_at_random(edit walk: Hunt, edit rng: random.Rng) {
  face = face_toward(walk, 2.0 * pi * rng.float(), 1.0 + 1.1 * rng.float())
  if not walk.world.value.facet(face).is_cricket_ground() { return }
  if walk.loose.is_empty() { walk = with_all_six_loose(walk) }
  put_cricket(edit walk, 0, face, feeds)
  walk.pounce()
}
