// Frightening the crickets, and catching them on foot.
import random
import ../rules/lattice { Face }
import ../terrarium/world
import ./helpers { new_hunt, stalk }
import ./hunt { put_cricket, with_all_six_loose }
import ./staging {
  alone_on, catch_on_her_face, creep, distance_to, face_ahead, face_at, face_of, feeds, start_of_42,
  steer_to_next_face, watches,
}
import ./steering { Steering }

test "patient stalking, with the keys alone, catches all six in every terrarium" {
  set_time_limit(15m)
  var walk = new_hunt(each(1..=world.seed_count))
  _ = stalk(edit walk, 6)
  expect walk.loose.is_empty() and Set.of(walk.catches.map(caught => caught.prey.origin)).size == 6
  expect walk.catches.all(caught => walk.gecko.trail.faces[caught.step] == caught.prey.face)
}

test "a watching cricket bolts if she's steered at six crossings, and settles nine from her" {
  var walk = alone_on(start_of_42())
  put_cricket(edit walk, 0, face_at(walk, :soil, 6), watches)
  walk.advance(creep, 0.02)
  expect walk.loose[0].mood() == :running
  while walk.loose[0].mood() == :running { walk.advance(Steering {}, 0.02) }
  expect distance_to(walk, walk.loose[0].face) == 9 and walk.loose[0].mood() == :feeding
}

test "it bolts if she's turned about or led, too" {
  var walk = alone_on(start_of_42())
  put_cricket(edit walk, 0, face_at(walk, :soil, 6), watches)
  if each(true, false) { walk.turn_about() } else { walk.toggle_lead() }
  walk.advance(Steering {}, 0.02)
  expect walk.loose[0].mood() == :running
}

test "it doesn't bolt if she's steered at seven" {
  var walk = alone_on(start_of_42())
  face = face_at(walk, :soil, 7)
  put_cricket(edit walk, 0, face, watches)
  walk.advance(creep, 0.2)
  expect distance_to(walk, face) == 7 and walk.loose[0].mood() == :watching
}

test "it doesn't bolt at two with the controls let go, even while she glides to a stop" {
  var walk = alone_on(start_of_42())
  walk.advance(Steering { pace: 1.7 }, 0.4)
  put_cricket(edit walk, 0, face_at(walk, :soil, 2), watches)
  traveled = walk.gecko.traveled
  walk.advance(Steering {}, 1.9)
  expect walk.gecko.traveled > traveled + 0.2 and walk.loose[0].mood() == :watching
}

test "it doesn't bolt if she's steered at two along the glass" {
  var walk = alone_on(face_at(new_hunt(42), :glass, 5))
  face = face_at(walk, :soil, 2)
  put_cricket(edit walk, 0, face, watches)
  walk.advance(creep, 0.2)
  expect walk.whereabouts() == "Sideways on the glass" and distance_to(walk, face) == 2
  expect walk.loose[0].mood() == :watching
}

test "a cricket that's feeding, or about to look up, doesn't bolt until it watches" {
  var walk = alone_on(start_of_42())
  put_cricket(edit walk, 0, face_at(walk, :soil, 4), feeds)
  for _ in 0..14 {
    walk.advance(Steering { pace: 0.35, turn: 1.0 }, 0.1)
    expect walk.loose[0].mood() is :feeding | :about_to_look_up
  }

  walk.advance(Steering { pace: 0.35, turn: 1.0 }, 0.15)
  expect walk.loose[0].mood() == :running
}

test "two that bolt together settle out of step" {
  var walk = alone_on(start_of_42())
  for i in 0..2 { put_cricket(edit walk, i, face_at(walk, :soil, 6), watches) }
  walk.advance(creep, 0.02)
  walk.advance(Steering {}, 1.0)
  expect walk.loose[..2].all(insect => insect.mood() == :feeding)
  expect (walk.loose[0].clock - walk.loose[1].clock).abs() > 0.075
}

test "she catches a feeding cricket as her snout comes to its face, and not before" {
  var walk = alone_on(start_of_42())
  face = face_ahead(walk)
  put_cricket(edit walk, 0, face, each(feeds, 1.0))
  walk.advance(Steering {}, 0.1)
  expect walk.catches.is_empty()
  steer_to_next_face(edit walk)
  expect walk.loose.size == 5
  expect walk.catches.map(caught => (caught.step, caught.prey.face)) == [(1, face)]
}

test "she doesn't catch a cricket on a face that she has left" {
  var walk = new_hunt(42)
  while walk.gecko.trail.faces.size < 3 { steer_to_next_face(edit walk) }
  put_cricket(edit walk, 0, walk.gecko.trail.faces[0], feeds)
  walk.advance(Steering { pace: 1.0 }, 1.0)
  expect walk.catches.is_empty() and walk.loose.size == 6
}

test "she catches both of two that share a face" {
  var walk = alone_on(start_of_42())
  for i in 0..2 { put_cricket(edit walk, i, face_ahead(walk), feeds) }
  steer_to_next_face(edit walk)
  expect walk.loose.size == 4 and walk.catches.map(caught => caught.step) == [1, 1]
}

test "she catches a watching cricket by stepping off the glass onto its face" {
  var walk = alone_on(face_at(new_hunt(42), :glass, 6))
  walk.turn_about()
  walk.advance(Steering {}, 2.0)
  while walk.world.plan.material_of(face_ahead(walk)) == :glass { steer_to_next_face(edit walk) }
  put_cricket(edit walk, 0, face_ahead(walk), watches)
  steer_to_next_face(edit walk)
  expect walk.catches.map(caught => caught.prey.mood()) == [:watching]
}

test "she doesn't catch a cricket that's running, even on her own face" {
  var walk = alone_on(start_of_42())
  put_cricket(edit walk, 0, walk.gecko.trail.here(), watches)

  // Leading frightens it, and catches nothing.
  walk.toggle_lead()
  walk.advance(Steering {}, 0.001)
  walk.advance(creep, 0.02)
  expect walk.loose[0].mood() == :running and walk.loose[0].face == walk.gecko.trail.here()
  walk.advance(Steering {}, 2.0)
  expect walk.catches.is_empty()
}

test "she catches nothing while she leads, but does once she's steered on that face" {
  var walk = alone_on(start_of_42())
  walk.toggle_lead()
  put_cricket(edit walk, 0, walk.scent.faces[1], feeds)
  while walk.gecko.trail.faces.size == 1 { walk.advance(Steering {}, 0.02) }
  walk.advance(Steering {}, 0.04)
  expect walk.catches.is_empty() and walk.loose[0].face == walk.gecko.trail.here()
  walk.advance(creep, 0.02)
  expect walk.catches.map(caught => caught.step) == [1]
}

test "a cricket on the other side of the bark is eight crossings away, so nothing happens" {
  var walk = alone_on(face_of(new_hunt(42), :bark))
  inside = walk.gecko.trail.here()
  outside = Face { ..inside, outward: lattice.opposite(inside.outward) }
  put_cricket(edit walk, 0, outside, watches)
  walk.advance(creep, 0.2)
  expect walk.gecko.trail.here() == inside and distance_to(walk, outside) == 8
  expect walk.catches.is_empty() and walk.loose[0].mood() == :watching
  expect walk.mood_nearby() == :watching
}

test "crickets never block her or change her route" {
  seed = each(1..=6)
  var alone = new_hunt(seed), rng = random.new(seed)
  catch_on_her_face(edit alone, 6)
  var walk = with_all_six_loose(alone)
  for i in 0..300 {
    asked = if i % 20 < 5 { Steering {} } else { Steering { pace: 1.7, turn: rng.float() - 0.5 } }
    if i % 20 == 0 {
      walk.toggle_lead()
      alone.toggle_lead()
    }

    walk.advance(asked, 0.5)
    alone.advance(asked, 0.5)
    if alone.has_found_all() { break }
    expect walk.gecko == alone.gecko
  }
}

test "of the settled crickets within eight crossings, the one that's most awake is told of" {
  var walk = alone_on(start_of_42())
  put_cricket(edit walk, 0, face_at(walk, :soil, 9), watches)
  put_cricket(edit walk, 1, face_at(walk, :soil, 2), watches)
  walk.advance(creep, 0.02)
  expect walk.loose[1].mood() == :running and walk.mood_nearby() is none
  for i, (crossings, clock, title) in [
    (1, 0.9, "feeding"),
    (7, 1.0, "about to look up"),
    (8, watches, "watching"),
  ] {
    put_cricket(edit walk, 2 + i, face_at(walk, :soil, crossings), clock)
    expect walk.mood_nearby()?.title == title
  }
}
