import ../play/helpers { finished_hunt, new_hunt, stalk }
import ../play/steering { Steering }
import ./camera { Camera }

test "tasting the air lays sparks that start beside her, for fifteen seconds" {
  var walk = new_hunt(1)
  here = walk.gecko.spot().position(walk.world.value)
  eye = here + skyward * 3.0
  expect scent(walk, eye, 0.0).is_empty()
  walk.taste_air()
  walk.advance(Steering {}, 14.0)
  expect (scent(walk, eye, 0.0)[0].position - here).length() < 1.5
  walk.advance(Steering {}, 1.0)
  expect scent(walk, eye, 0.0).is_empty()
}

test "a cricket that she catches shrinks into her mouth, and is gone" {
  var walk = new_hunt(1)
  sight = Camera(walk.gecko).lens(Point(1280.0, 800.0))
  _ = stalk(edit walk, 1)
  walk.advance(Steering {}, 0.2)
  :cricket(morsel) = crickets(walk, sight)[5].look else panic("it isn't a cricket")
  expect (morsel.position - walk.gecko.body_at(0.0).position).length() < 1e-9 and morsel.size < 1.0
  walk.advance(Steering {}, 0.3)
  expect crickets(walk, sight).size == 5
}

test "after the fifth find, the sparks end at a cricket" {
  var walk = finished_hunt(42)
  walk.taste_air()
  walk.advance(Steering {}, 2.0)
  sparks = scent(walk, Vector(13.0, 14.0, 40.0), 0.0)
  expect sparks.size > 5
  expect walk.loose.any(
    loose => (loose.position() - sparks[sparks.size - 1].position).length() < 0.8
  )
}
