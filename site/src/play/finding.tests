// Finding the hiding places, and letting her lead to them.
import random
import ../rules/hiding { Shelter }
import ../terrarium/world
import ./helpers { finished_hunt, lead, new_hunt }
import ./hunt { Find, Hunt, lure }
import ./staging { face_of, faces_beside }
import ./steering { Steering }

test "she can really walk to all five hiding places, in every terrarium" {
  set_time_limit(10m)
  walk = finished_hunt(each(1..=world.seed_count))
  expect walk.has_found_all() and Shelter.all.all(shelter => walk.has_found(shelter))
  for find in walk.finds {
    (there, here) = (face_of(walk, find.shelter), walk.gecko.trail.faces[find.step])
    corners = [0, 1, 2, 3].count(i => [0, 1, 2, 3].any(j => here.corner(i) == there.corner(j)))
    expect here == there or corners == 2
    expect walk.world.plan.part_under(here) == walk.world.plan.part_under(there)
  }
}

fn on_the_bark_beside_the_leaf(seed: Int) -> Hunt {
  var walk = new_hunt(seed)
  leaf = face_of(walk, :leaf)
  bark = faces_beside(walk, leaf).first_where(face => walk.world.plan.material_of(face) == :bark)
    else panic("no bark is beside it")
  lure(edit walk, bark)
  ground = walk.world.grid.value
  expect walk.gecko.trail.faces.all(face => ground.part_at(face.cell) != ground.part_at(leaf.cell))
  walk
}

test "she doesn't find the leaf from the bark beside it, but does on crossing to its own face" {
  var walk = on_the_bark_beside_the_leaf(each(74, 79, 924))
  expect walk.finds == []
  lure(edit walk, face_of(walk, :leaf))
  expect walk.finds == [Find { shelter: :leaf, step: walk.gecko.trail.faces.size - 1 }]
}

test "from the bark beside the leaf, letting her lead ends in a find" {
  var walk = on_the_bark_beside_the_leaf(each(74, 79, 924))
  lead(edit walk)
  expect walk.finds.map(find => walk.gecko.trail.faces[find.step]) == [face_of(walk, :leaf)]
  expect not walk.is_leading
}

test "she finds the ledge from the stone's rim" {
  var walk = new_hunt(13)
  under = face_of(walk, :ledge)
  rim = faces_beside(walk, under).first_where(face => face.cell == under.cell)
    else panic("it isn't at the rim")
  lure(edit walk, rim)
  expect walk.finds == [Find { shelter: :ledge, step: walk.gecko.trail.faces.size - 1 }]
}

test "she stops leading at each hiding place, and finds it only once" {
  var walk = new_hunt(1)
  lead(edit walk)
  expect walk.finds.size == 1 and not walk.is_leading
  for _ in 0..40 { walk.advance(Steering { pace: 0.35, turn: 1.0 }, 0.25) }
  expect walk.finds.size == 1
}

test "steering takes the lead back" {
  var walk = new_hunt(1)
  walk.toggle_lead()
  walk.advance(Steering { pace: 1.0 }, 0.1)
  expect not walk.is_leading
}

test "at the fifth find she stops dead, and then can be steered, but won't lead" {
  var walk = finished_hunt(42, rests: true)
  traveled = walk.gecko.traveled
  expect walk.gecko.trail.faces.size == 103 and walk.finds[4].step == 102 and not walk.is_over()
  walk.toggle_lead()
  walk.advance(Steering {}, 2.0)
  expect not walk.is_leading and walk.gecko.traveled == traveled
  walk.advance(Steering { pace: 1.0 }, 2.0)
  expect walk.gecko.trail.faces.size > 103
}

test "however long she rests at each find, being led through tank 42 catches nothing" {
  var walk = new_hunt(42), rng = random.new(each(0..200))
  for _ in 0..5 {
    for _ in 0..rng.below(60) { walk.advance(Steering {}, 0.25) }
    lead(edit walk)
  }

  expect walk.has_found_all() and walk.catches.is_empty()
}
