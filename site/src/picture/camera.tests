import math { pi }
import random
import ../play/helpers { lead, new_hunt }
import ../play/hunt { Hunt, put_cricket, with_all_six_loose }
import ../play/staging { face_toward, feeds }
import ../play/steering { Steering }
import ../rules/crossing
import ../rules/hiding { Shelter }
import ../rules/lattice { Face, Side }
import ../rules/survey { Survey }
import ../terrarium/plan { Material }

const screen = Point(1280.0, 800.0)
const phone = Point(390.0, 800.0)
const slit = Point(250.0, 800.0)
const banner = Point(2900.0, 800.0)
const tick = 1.0 / 60.0

// She keeps still for four seconds, by when the view has come to rest.
fn settled(tank: World, her: Gecko, vantage: Vantage = :behind_her) -> Camera {
  var camera = Camera(her)
  for _ in 0..240 { camera.follow(tank, her, vantage, tick) }
  camera
}

// One frame of a game, with the view behind her.
fn play(edit walk: Hunt, edit camera: Camera, asked: Steering) {
  walk.advance(asked, tick)
  camera.follow(walk.world.value, walk.gecko, :behind_her, tick, is_pouncing: walk.is_pouncing())
}

// Her snout and her shoulders are in the picture, in each of these windows.
fn expect_in_view(camera: Camera, her: Gecko, windows: [Point]) {
  for size in windows {
    for behind in [0.0, gecko.shoulder] {
      expect camera.lens(size).sees(her.body_at(behind).position, 0.0)
    }
  }
}

test "from the soil to the lid, the view turns over without a jerk, and never loses her" {
  tank = World(1)
  var her = Gecko(tank)
  her.turn(180.0.to_radians())
  var camera = settled(tank, her)
  expect camera.lens(screen).up.y > 0.8

  for frame in 0..500 {
    before = camera.frame
    if frame < 400 { her.walk(tank, 0.046) }
    camera.follow(tank, her, :behind_her, tick)
    expect before.spin_to(camera.frame).length() < 3.0.to_radians()
    expect_in_view(camera, her, [screen])
  }

  // She's upside down now, and the water dish hangs in the top half of the picture.
  sight = camera.lens(screen)
  expect sight.up.y < -0.8
  expect sight.sees(tank.plan.pool, 0.0) and sight.project(tank.plan.pool).y < 400.0
}

test "from outside, the whole tank is in the picture, on a wide screen or a tall one" {
  sight = Camera(Gecko(World(1))).lens(each(screen, phone))
  expect sight.sees(Vector(each(0.0, 26.0), each(0.0, 15.0), 18.0), 0.0)
}

test "a point to her left in the picture is to her left on the ground, from either vantage" {
  tank = World(1)
  her = Gecko(tank)
  camera = settled(tank, her, vantage: each(Vantage.behind_her, Vantage.outside(0.0)))

  // She starts out heading north.
  west = camera.lens(screen).project(her.body_at(gecko.shoulder).position + Vector { x: -1.0 })
  bearing = camera.bearing(camera.lens(screen), her, west)
  expect bearing.y > 2.0 * bearing.x.abs()
}

test "through a whole game, she stays in the picture and the camera keeps its distance" {
  var walk = new_hunt(each(1, 5, 127, 612))
  var camera = Camera(walk.gecko)
  for _ in 0..6000 {
    if not walk.is_leading { walk.toggle_lead() }
    play(edit walk, edit camera, Steering {})
    sight = camera.lens(screen)
    expect sight.sees(camera.focus, 0.0) and (sight.eye - camera.focus).length() > 2.0
  }

  expect walk.has_found_all()
}

// A gecko who has walked from the start to the middle of the last of these faces.
fn led_along(tank: World, route: [Face]) -> Gecko {
  var her = Gecko(tank)
  for next in route[1..] {
    side = crossing.side_between(tank.grid.value, her.trail.here(), next) else panic("a gap")
    distance = face_edge(edit her, tank, side)
    her.walk(tank, distance + 0.001)
    to_middle = tank.facet(next).outline.center() - her.spot().at
    her.turn(her.spot().heading.angle_to(to_middle))
    her.walk(tank, to_middle.length())
  }

  her
}

// Turns her toward the middle of this side, and returns how far away that is.
fn face_edge(edit her: Gecko, tank: World, side: Side) -> F64 {
  (from, to) = tank.facet(her.trail.here()).outline.edge(side)
  aim = from.mix(to, 0.5) - her.spot().at
  her.turn(her.spot().heading.angle_to(aim))
  aim.length()
}

// She goes half a cell past the edge and rests. Returns how many degrees the view has rolled.
fn roll_over(tank: World, take her: Gecko, side: Side, speed: F64, frames_a_second: Int) -> F64 {
  seconds = 1.0 / F64(frames_a_second)
  var to_go = face_edge(edit her, tank, side) + 0.5
  var camera = Camera(her), last_spin = Vector {}
  for _ in 0..100 { camera.follow(tank, her, :behind_her, 0.05) }
  at_rest = camera.lens(screen)
  for _ in 0..3 * frames_a_second {
    before = camera.lens(screen)
    her.walk(tank, min(to_go, speed * seconds))
    to_go -= speed * seconds
    camera.follow(tank, her, :behind_her, seconds)
    sight = camera.lens(screen)
    last_spin = expect_no_jump(before, sight, last_spin, seconds)
    expect_in_view(camera, her, [screen, phone])
  }

  // Down is where her feet are again, and she's seen from behind. If her neck is still on another
  // face, the view may lean toward that one by up to 42 degrees.
  (sight, normal) = (camera.lens(screen), tank.facet(her.trail.here()).normal)
  level = sight.right.dot(her.spot().forward(tank).cross(normal).unit())
  expect level > 42.0.to_radians().cos()
  if her.body_at(0.4).normal.dot(normal) > 0.999 {
    expect level > 0.999 and sight.up.dot(normal) > 0.5
  }

  spin_between(at_rest, sight).length().to_degrees()
}

// The view takes over a second to turn right over, and gathers speed gradually. Returns its spin.
fn expect_no_jump(before: Lens, after: Lens, last_spin: Vector, seconds: F64) -> Vector {
  spin = spin_between(before, after) / seconds
  expect spin.length() < 180.0.to_radians()
  expect (spin - last_spin).length() / seconds < 60.0
  expect (after.eye - before.eye).length() / seconds < 15.0
  spin
}

fn spin_between(before: Lens, after: Lens) -> Vector {
  Frame(before.forward, before.up).spin_to(Frame(after.forward, after.up))
}

test "the view rolls smoothly over every sharp outside edge, such as a leaf's rim" {
  set_time_limit(120s)
  tank = World(each(1, 2, 42, 127))
  (speed, frames_a_second) = each((2.7, 60), (4.6, 20))
  connected = Survey(tank.grid, tank.start)
  var rolls = List<(Material, F64)>()
  for i, face in connected.faces {
    for side in 0..4 {
      (near, far) = (tank.facet(face), tank.facet(crossing.cross(tank.grid.value, face, side).face))
      if far.face.cell != face.cell or near.normal.dot(far.normal) > 0.5 { continue }
      her = led_along(tank, connected.route_to(i))
      rolls.push((near.material, roll_over(tank, her, side, speed, frames_a_second)))
    }
  }

  expect rolls.count(((material, degrees)) => material == :leaf and degrees > 135.0) >= 20
  expect rolls.count(((material, degrees)) => material == :log and degrees > 60.0) >= 20
}

test "on a phone, she stays in the picture however she hurries and swerves" {
  seed = each(1, 5, 42, 127)
  var walk = new_hunt(seed), camera = settled(walk.world.value, walk.gecko), rng = random.new(seed)
  for _ in 0..100 {
    asked = Steering { pace: 1.7, turn: rng.float() * 1.2 - 0.6 }
    for _ in 0..60 {
      play(edit walk, edit camera, asked)
      expect_in_view(camera, walk.gecko, [phone])
    }
  }
}

test "in a wide, low window, she's in the picture while she hangs from the lid" {
  tank = World(1)
  var her = Gecko(tank), camera = Camera(her)
  her.turn(180.0.to_radians())
  her.walk(tank, 19.0)
  for _ in 0..600 { camera.follow(tank, her, :behind_her, tick) }
  expect camera.lens(Point(1400.0, 360.0)).sees(her.body_at(gecko.shoulder).position, 0.0)
}

test "she stays in the picture, whatever the window's shape" {
  set_time_limit(120s)
  seed = each(1..=12)
  windows = [250.0, 390.0, 800.0, 1280.0, 1650.0, 2000.0, 2900.0].map(width => Point(width, 800.0))
  var walk = new_hunt(seed), camera = settled(walk.world.value, walk.gecko), rng = random.new(seed)
  for _ in 0..200 {
    asked = Steering { pace: 1.7, turn: rng.float() * 1.2 - 0.6 }
    if rng.chance(0.1) { walk.turn_about() }
    for _ in 0..60 {
      play(edit walk, edit camera, asked)
      expect_in_view(camera, walk.gecko, windows)
    }
  }
}

test "in the whole tank, a press to her right doesn't turn her left" {
  tank = World(1)
  var her = Gecko(tank)
  her.turn(70.0.to_radians())
  her.walk(tank, 1.0)
  camera = Camera(her)
  way = her.spot().forward(tank).turned(her.body_at(0.0).normal * (-30.0).to_radians())
  press = camera.lens(screen).project(her.body_at(gecko.shoulder).position + way * 4.0)
  expect camera.bearing(camera.lens(screen), her, press).y < 0.0
}

test "in the whole tank, she goes straight to a press, on the soil, the glass or the lid" {
  // She walks this many seconds toward the front glass, and then has open ground round this spot.
  (lead_in, middle) =
    each((0, Vector(13.0, 1.5, 13.5)), (4, Vector(13.0, 8.0, 18.0)), (8, Vector(18.0, 15.0, 14.5)))
  var start = new_hunt(1)
  if lead_in > 0 { start.turn_about() }
  for _ in 0..lead_in { start.advance(Steering { pace: 1.0 }, 1.0) }
  material = start.world.value.facet(start.gecko.trail.here()).material
  goals = start.world.facets.values()
    .filter(facet => facet.material == material)
    .map(facet => facet.quad.center())
    .filter(center => (center - middle).length() < 3.0)
  expect goals.size > 20
  for goal in goals {
    var walk = copy start, camera = Camera(start.gecko)

    // She can't turn on the spot, so she's allowed a little more than the straight line.
    allowed = (goal - start.gecko.body_at(0.0).position).length() + 2.0
    while (goal - walk.gecko.body_at(0.0).position).length() > 1.0 {
      sight = camera.lens(screen)
      bearing = camera.bearing(sight, walk.gecko, sight.project(goal))
      walk.advance(steering.from_pointer(bearing), tick)
      camera.follow(walk.world.value, walk.gecko, :outside(0.0), tick)
      expect walk.gecko.traveled - start.gecko.traveled < allowed
    }
  }
}

// She has led to this hiding place, and both she and the view have come to rest.
fn resting_at(seed: Int, shelter: Shelter) -> (Hunt, Camera) {
  var walk = new_hunt(seed)
  while not walk.has_found(shelter) {
    lead(edit walk)
    walk.advance(Steering {}, 2.0)
  }

  (walk, settled(walk.world.value, walk.gecko))
}

test "in the log or behind the bark, the eye is in line with the hollow, with no wall between it and her" {
  set_time_limit(120s)
  (shelter, material) = each((Shelter.log, Material.log), (Shelter.bark, Material.bark))
  (walk, camera) = resting_at(each(1..=60), shelter)
  eye = camera.lens(screen).eye
  some(:tube(from, to, _, inner)) = walk.world.plan.parts.first_where(
    part => part.material == material
  )?.shape else panic("it isn't a tube")
  expect (eye - from).without((to - from).unit()).length() < inner - 0.2

  // The back glass is where z is 0, and can't be seen edge on.
  expect eye.z.abs() > 0.3
  walls = walk.world.facets.values().filter(facet => facet.material == material)
  expect not walls.any(wall => wall.quad.blocks(eye, camera.focus))
}

test "however she swerves in and out of a hollow, the view doesn't jump or lose her" {
  set_time_limit(120s)
  seed = each(1..=20)
  var (walk, camera) = resting_at(seed, each(Shelter.log, Shelter.bark))
  var rng = random.new(seed), last_spin = Vector {}
  for _ in 0..20 {
    asked = Steering {
      pace: if rng.chance(0.5) { 1.7 } else { 0.35 },
      turn: rng.float() * 2.0 - 1.0,
    }

    for _ in 0..40 {
      before = camera.lens(screen)
      play(edit walk, edit camera, asked)
      last_spin = expect_no_jump(before, camera.lens(screen), last_spin, tick)
      expect_in_view(camera, walk.gecko, [phone, slit, banner])
    }
  }
}

// Has her pounce on a cricket that's put somewhere near, if that's in reach.
fn pounce_at_random(edit walk: Hunt, edit rng: random.Rng) {
  face = face_toward(walk, 2.0 * pi * rng.float(), 1.0 + 1.1 * rng.float())
  if not walk.world.value.facet(face).is_cricket_ground() { return }
  if walk.loose.is_empty() { walk = with_all_six_loose(walk) }
  put_cricket(edit walk, 0, face, feeds)
  walk.pounce()
}

test "whichever way she pounces on a cricket, the view doesn't jump or lose her" {
  set_time_limit(120s)
  seed = each(1..=40)
  var walk = new_hunt(seed), camera = settled(walk.world.value, walk.gecko), rng = random.new(seed)
  var last_spin = Vector {}, pounces = 0
  for _ in 0..100 {
    pounce_at_random(edit walk, edit rng)
    if walk.is_pouncing() { pounces += 1 }
    asked = if walk.is_pouncing() {
      Steering {}
    } else {
      Steering { pace: 1.0, turn: rng.float() - 0.5 }
    }

    for _ in 0..30 + rng.below(90) {
      before = camera.lens(screen)
      play(edit walk, edit camera, asked)
      last_spin = expect_no_jump(before, camera.lens(screen), last_spin, tick)
      expect_in_view(camera, walk.gecko, [screen, phone, slit, banner])
    }
  }

  expect pounces > 0
}
