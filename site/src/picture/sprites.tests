import ../play/helpers { new_hunt }
import ../play/steering { Steering }

test "tasting the air lays sparks that start beside her, for fifteen seconds" {
  var walk = new_hunt(1)
  here = walk.gecko.spot().position(walk.world.value)
  eye = here + skyward * 3.0
  expect scent(walk, eye, 0.0).is_empty()
  walk.taste_air()
  walk.advance(Steering {}, 14.0)
  expect (scent(walk, eye, 0.0)[0].position - here).length() < 1.5
  walk.advance(Steering {}, 1.0)
  expect scent(walk, eye, 0.0).is_empty()
}
