import ./helpers { finished_hunt, lead, new_hunt }

test "she can really walk to all five hiding places, in every terrarium" {
  set_time_limit(10m)
  walk = finished_hunt(each(1..=world.seed_count))
  expect walk.is_over() and Shelter.all.all(shelter => walk.has_found(shelter))
  for find in walk.finds {
    place = walk.world.hiding_places.first_where(other => other.shelter == find.shelter)
      else panic("no such place")
    (there, here) = (place.face, walk.gecko.trail.faces[find.step])
    expect [0, 1, 2, 3].count(i => [0, 1, 2, 3].any(j => here.corner(i) == there.corner(j))) == 2
  }
}

test "she stops leading at each hiding place, and finds it only once" {
  var walk = new_hunt(1)
  lead(edit walk)
  expect walk.finds.size == 1 and not walk.is_leading
  for _ in 0..40 { walk.advance(Steering { pace: 0.35, turn: 1.0 }, 0.25) }
  expect walk.finds.size == 1
}

test "steering takes the lead back" {
  var walk = new_hunt(1)
  walk.toggle_lead()
  walk.advance(Steering { pace: 1.0 }, 0.1)
  expect not walk.is_leading
}

test "once she has found them all, her trail is finished" {
  var walk = finished_hunt(1)
  faces = copy walk.gecko.trail.faces
  walk.toggle_lead()
  walk.advance(Steering { pace: 1.0 }, 2.0)
  expect walk.gecko.trail.faces == faces
}
