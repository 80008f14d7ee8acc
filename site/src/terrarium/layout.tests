import ../rules/crossing
import ../rules/hiding { HidingPlace, Shelter }
import ../rules/survey { Survey }
import ./plan { Material }
import ./world { seed_count }

fn place_in(places: [HidingPlace], shelter: Shelter) -> HidingPlace {
  places.first_where(place => place.shelter == shelter) else panic("a hiding place is missing")
}

// What she would land on if she jumped straight off this face.
fn opposite_material(tank: Plan, face: Face) -> Material {
  var cell = face.air()
  while not tank.grid.is_solid(cell) { cell = cell.step(face.outward) }
  tank.material_of(Face { cell, outward: lattice.opposite(face.outward) })
}

fn touches_glass(tank: Plan, part: Int?) -> Bool {
  faces = tank.grid.surfaces().filter(face => tank.grid.part_at(face.cell) == part)
  faces.any(
    face => [0, 1, 2, 3].any(
      side => tank.material_of(crossing.cross(tank.grid, face, side).face) == :glass
    )
  )
}

test "there are five hiding places, and each is where its title and its clue say" {
  set_time_limit(5m)
  (tank, start) = arrange(each(1..=seed_count))
  places = hiding.choose(Frozen.of(tank.grid), start, tank.nooks)
  expect places.size == 5 and tank.material_of(start) == :soil

  log = place_in(places, :log).face
  expect (tank.material_of(log), log.outward, opposite_material(tank, log)) == (:log, :down, :log)
  ledge = place_in(places, :ledge).face
  expect (tank.material_of(ledge), ledge.outward) == (:rock, :down)
  bark = place_in(places, :bark).face
  expect (tank.material_of(bark), opposite_material(tank, bark)) == (:bark, :glass)
  leaf = place_in(places, :leaf).face
  expect (tank.material_of(leaf), leaf.outward) == (:leaf, :down)
  expect touches_glass(tank, tank.grid.part_at(leaf.cell))

  coconut = place_in(places, :coconut)
  expect opposite_material(tank, coconut.face) == :coconut
  way = coconut.route.map(face => tank.material_of(face))
  expect way.has(:lid) and way.has(:vine)
}

test "a seed gives the same terrarium each time, and another seed gives another" {
  expect arrange(7).0.parts == arrange(7).0.parts
  expect arrange(7).0.parts != arrange(8).0.parts
}

test "a terrarium that has little room for a branch still gets one" {
  expect arrange(992).0.parts.any(part => part.material == :branch)
}

test "in every terrarium she can reach a rock, a branch, a pane and each other kind of thing" {
  set_time_limit(5m)
  (tank, start) = arrange(each(1..=seed_count))
  reached = Survey(Frozen.of(tank.grid), start).faces.map(face => tank.material_of(face))
  expect Material.all.filter(material => not reached.has(material)) == []
}
