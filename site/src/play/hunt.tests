import ../terrarium/world { Seed }
import ./helpers { finished_hunt, lead, new_hunt }
import ./steering { Control }

test "she can really walk to all five hiding places, in every terrarium" {
  set_time_limit(10m)
  walk = finished_hunt(each(1..=world.seed_count))
  expect walk.is_over() and Shelter.all.all(shelter => walk.has_found(shelter))
  for find in walk.finds {
    place = walk.world.hiding_places.first_where(other => other.shelter == find.shelter)
      else panic("no such place")
    (there, here) = (place.face, walk.gecko.trail.faces[find.step])
    expect [0, 1, 2, 3].count(i => [0, 1, 2, 3].any(j => here.corner(i) == there.corner(j))) == 2
  }
}

test "she stops leading at each hiding place, and finds it only once" {
  var walk = new_hunt(1)
  lead(edit walk)
  expect walk.finds.size == 1 and not walk.is_leading
  for _ in 0..40 { walk.advance(Steering { pace: 0.35, turn: 1.0 }, 0.25) }
  expect walk.finds.size == 1
}

test "steering takes the lead back" {
  var walk = new_hunt(1)
  walk.toggle_lead()
  walk.advance(Steering { pace: 1.0 }, 0.1)
  expect not walk.is_leading
}

test "once she has found them all, her trail is finished" {
  var walk = finished_hunt(1)
  faces = copy walk.gecko.trail.faces
  walk.toggle_lead()
  walk.advance(Steering { pace: 1.0 }, 2.0)
  expect walk.gecko.trail.faces == faces
}

type Play = walk | hurry | left | right | rest | about | taste | lead
type Plays = List<Play> where it.size <= 60

// The proofs cover only calls that return, so this looks for a panic, or somewhere to get stuck.
test "whatever the player has done, she can still lead to all five" (seed: Seed, plays: Plays) {
  set_time_limit(5m)
  var walk = new_hunt(seed)
  for play in plays {
    var held = List<Control>()
    match play {
      :walk => held = [:ahead]
      :hurry => held = [:ahead, :hurry]
      :left => held = [:left]
      :right => held = [:ahead, :right]
      :rest => {}
      :about => walk.turn_about()
      :taste => walk.taste_air()
      :lead => walk.toggle_lead()
    }

    walk.advance(steering.from_keys(held), if play is :walk | :hurry { 2.0 } else { 0.5 })
  }

  if walk.is_leading { walk.toggle_lead() }
  for _ in 0..5 { lead(edit walk) }
  expect walk.is_over() and Shelter.all.all(shelter => walk.has_found(shelter))
}
