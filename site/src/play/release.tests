import ../rules/lattice { Face }
import ./helpers { crossings_between, expect_cricket_ground }

fn starts(seed: Int) -> List<Face> { crickets(Frozen.of(World(seed))).map(insect => insect.face) }

test "in every terrarium, one starts on each of the six things, at least ten crossings from her" {
  set_time_limit(10m)
  tank = Frozen.of(World(each(1..=world.seed_count)))
  faces = crickets(tank).map(insect => insect.face)
  expect faces.map(face => tank.plan.material_of(face).name)
    == ["soil", "rock", "branch", "log", "bark", "leaf"]
  for face in faces {
    expect_cricket_ground(tank.value, face)
    expect crossings_between(tank.value, tank.start, face) >= 10
  }
}

test "a terrarium's crickets always start on the same faces, and another's start on others" {
  expect starts(42) == starts(42) and starts(42) != starts(43)
}
