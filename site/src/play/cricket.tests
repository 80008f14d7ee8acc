import ../rules/survey { Survey }
import ./helpers { crossings_between, expect_cricket_ground, new_hunt }
import ./release
import ./steering { Steering }

// The same cricket, settled in the middle of another face.
pub fn resettled(insect: Cricket, face: Face, clock: F64) -> Cricket {
  Cricket { ..Cricket(insect.world, face, clock), origin: insect.origin }
}

test "it feeds for a second and a half, the last half about to look up, and watches for two" {
  tank = Frozen.of(World(42))
  her = Threat(tank.value, tank.start)
  var insect = Cricket(tank, release.crickets(tank)[0].face, 0.0), moods = List<Mood>()
  for _ in 0..3 * 56 {
    moods.push(insect.mood())
    insect.advance(her, 1.0 / 16.0)
  }

  round = List.filled(16, Mood.feeding)
    + List.filled(8, Mood.about_to_look_up)
    + List.filled(32, Mood.watching)
  expect moods == round + round + round
}

test "no two look up at the same moment" {
  var walk = new_hunt(42), looks = 0
  for _ in 0..28 {
    before = walk.loose.map(insect => insect.mood())
    walk.advance(Steering {}, 0.25)
    risen =
      [0, 1, 2, 3, 4, 5].count(i => before[i] != :watching and walk.loose[i].mood() == :watching)
    expect risen <= 1
    looks += risen
  }

  expect looks == 12
}

test "left alone, each potters over its ground without a jump, within two crossings of its start" {
  set_time_limit(120s)
  tank = Frozen.of(World(each(1..=8)))
  her = Threat(tank.value, tank.start)
  var farthest = 0
  for start in release.crickets(tank) {
    var insect = copy start
    for _ in 0..6000 {
      (face, position, mood) = (insect.face, insect.position(), insect.mood())
      insect.advance(her, 0.02)
      expect (insect.position() - position).length() <= if mood == :feeding { 0.03 } else { 0.0 }
      if insect.face == face { continue }
      expect_cricket_ground(tank.value, insect.face)
      expect crossings_between(tank.value, face, insect.face) == 1
      farthest = max(farthest, crossings_between(tank.value, start.face, insect.face))
    }
  }

  expect farthest == 2
}

test "it never potters onto her face" {
  tank = Frozen.of(World(42))
  hers = crossing.cross(tank.grid.value, tank.start, each(0..4)).face
  her = Threat(tank.value, hers)
  var insect = Cricket(tank, tank.start, 0.0)
  for _ in 0..10000 {
    insect.advance(her, 0.05)
    expect insect.face != hers
  }
}

// The faces that a cricket could get to from here, without going over hers.
fn ground_around(tank: World, start: Face, hers: Face) -> Set<Face> {
  var reached = Set.of([start]), waiting: List<Face> = [start]
  while waiting.pop() is some(face) {
    for side in 0..4 {
      next = crossing.cross(tank.grid.value, face, side).face
      if reached.has(next) or next == hers or not tank.facet(next).is_cricket_ground() { continue }
      reached.add(next)
      waiting.push(next)
    }
  }

  reached
}

type Ending = stayed_put | cornered | got_away

// She stirs once, and then keeps still.
fn expect_proper_bolt(tank: Frozen<World>, hers: Face, start: Face) -> Ending {
  her = Threat(tank.value, hers)
  var insect = Cricket(tank, start, 1.5), ticks = 0
  insect.notice(her)
  while insect.mood() == :running {
    face = insect.face
    insect.advance(her, 0.02)
    ticks += 1
    expect ticks < 500
    if insect.face == face { continue }
    expect insect.face != hers and crossings_between(tank.value, face, insect.face) == 1
    expect_cricket_ground(tank.value, insect.face)
  }

  before = crossings_between(tank.value, hers, start)
  after = crossings_between(tank.value, hers, insect.face)
  if ticks == 0 {
    expect insect.mood() == :watching and insect.face == start
  } else {
    expect insect.mood() == :feeding and insect.clock == 0.0 and before < after <= 9
    expect insect.traveled / (0.02 * F64(ticks)) > 1.7 * 2.7
  }

  if after == 9 { return :got_away }
  for face in ground_around(tank.value, insect.face, hers) {
    expect crossings_between(tank.value, hers, face) <= after
  }

  if ticks == 0 { :stayed_put } else { :cornered }
}

test "wherever she is, it outruns her to nine crossings, or as far as its ground allows" {
  set_time_limit(120s)
  var rng = random.new(1), endings = Set<Ending>()
  for seed in [1, 2, 42, 127] {
    tank = Frozen.of(World(seed))
    for hers in Survey(tank.grid, tank.start).faces {
      if not tank.value.facet(hers).is_cricket_ground() { continue }
      near = Survey.until(tank.grid, hers, (_, crossings) => crossings == 6).faces
      start = rng.choice(near.filter(face => tank.value.facet(face).is_cricket_ground()))
        else panic("her own face would do")
      endings.add(expect_proper_bolt(tank, hers, start))
    }
  }

  expect endings == Set.of(Ending.all)
}

test "once it has settled, it potters round its new home" {
  tank = Frozen.of(World(42))
  her = Threat(tank.value, tank.start)
  var insect = Cricket(tank, tank.start, 1.5)
  insect.notice(her)
  while insect.mood() == :running { insect.advance(her, 0.02) }
  var (settled, faces) = (insect.face, Set<Face>())
  for _ in 0..10000 {
    insect.advance(her, 0.02)
    faces.add(insect.face)
  }

  expect faces.size > 3
  for face in faces { expect crossings_between(tank.value, settled, face) <= 2 }
}
