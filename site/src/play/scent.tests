import ./helpers { finished_hunt }
import ./hunt { lure, put_cricket }
import ./staging {
  creep, distance_to, face_ahead, feeds, send_crickets_away, start_of_42, steer_to_next_face,
  watches,
}
import ./steering { Steering }

test "after the fifth find, the scent leads to the nearest cricket, and follows it as it moves" {
  var walk = finished_hunt(each(42, 1, 2, 3))
  walk.taste_air()
  nearest = walk.loose.map(insect => distance_to(walk, insect.face)).min()
  expect walk.scent.faces[0] == walk.gecko.trail.here() and walk.scent.faces.size - 1 == nearest
  i = walk.loose.find_where(insect => insect.face == walk.scent.faces.last())
    else panic("no cricket")
  var ends = Set<Face>()
  for _ in 0..59 {
    walk.advance(Steering {}, 0.25)
    expect walk.scent.seconds_left > 0.0 and walk.scent.faces.last() == walk.loose[i].face
    ends.add(walk.loose[i].face)
  }

  expect ends.size > 1
}

test "the scent follows a cricket that bolts, and ends when its cricket is caught" {
  var walk = finished_hunt(42)
  lure(edit walk, start_of_42())
  send_crickets_away(edit walk)
  put_cricket(edit walk, 1, face_ahead(walk), watches)
  walk.taste_air()
  walk.advance(creep, 0.02)
  walk.advance(Steering {}, 2.0)
  expect walk.scent.faces.size == 10 and walk.scent.faces.last() == walk.loose[1].face

  put_cricket(edit walk, 1, face_ahead(walk), feeds)
  steer_to_next_face(edit walk)
  expect walk.catches.size == 1 and walk.scent.seconds_left == 0.0
}
