import ./helpers { crossings_between, expect_cricket_ground, new_hunt }
import ./release
import ./steering { Steering }

test "it feeds for a second and a half, the last half about to look up, and watches for two" {
  tank = Frozen.of(World(42))
  var insect = Cricket(tank, release.crickets(tank)[0].face, 0.0), moods = List<Mood>()
  for _ in 0..3 * 56 {
    moods.push(insect.mood())
    insect.advance(tank.start, 1.0 / 16.0)
  }

  round = List.filled(16, Mood.feeding)
    + List.filled(8, Mood.about_to_look_up)
    + List.filled(32, Mood.watching)
  expect moods == round + round + round
}

test "no two look up at the same moment" {
  var walk = new_hunt(42), looks = 0
  for _ in 0..28 {
    before = walk.loose.map(insect => insect.mood())
    walk.advance(Steering {}, 0.25)
    risen =
      [0, 1, 2, 3, 4, 5].count(i => before[i] != :watching and walk.loose[i].mood() == :watching)
    expect risen <= 1
    looks += risen
  }

  expect looks == 12
}

test "left alone, each potters over its ground without a jump, within two crossings of its start" {
  set_time_limit(120s)
  tank = Frozen.of(World(each(1..=8)))
  var farthest = 0
  for start in release.crickets(tank) {
    var insect = copy start
    for _ in 0..6000 {
      (face, position, mood) = (insect.face, insect.position(), insect.mood())
      insect.advance(tank.start, 0.02)
      expect (insect.position() - position).length() <= if mood == :feeding { 0.03 } else { 0.0 }
      if insect.face == face { continue }
      expect_cricket_ground(tank.value, insect.face)
      expect crossings_between(tank.value, face, insect.face) == 1
      farthest = max(farthest, crossings_between(tank.value, start.face, insect.face))
    }
  }

  expect farthest == 2
}

test "it never potters onto her face" {
  tank = Frozen.of(World(42))
  hers = crossing.cross(tank.grid.value, tank.start, each(0..4)).face
  var insect = Cricket(tank, tank.start, 0.0)
  for _ in 0..10000 {
    insect.advance(hers, 0.05)
    expect insect.face != hers
  }
}
