import ../play/helpers { new_hunt }
import ../play/steering { Steering }

const screen = Point(1280.0, 800.0)
const tick = 1.0 / 60.0

test "from the soil to the lid, the view turns over without a jerk, and never loses her" {
  tank = World(1)
  var her = Gecko(tank), camera = Camera(her)
  her.turn(180.0.to_radians())
  for _ in 0..240 { camera.follow(tank, her, :behind_her, tick) }
  expect camera.lens(screen).up.y > 0.8

  for frame in 0..500 {
    before = camera.frame
    if frame < 400 { her.walk(tank, 0.046) }
    camera.follow(tank, her, :behind_her, tick)
    expect before.spin_to(camera.frame).length() < 3.0.to_radians()
    expect camera.lens(screen).sees(her.spot().position(tank), 0.0)
  }

  // She's upside down now, and the water dish hangs in the top half of the picture.
  sight = camera.lens(screen)
  expect sight.up.y < -0.8
  expect sight.sees(tank.plan.pool, 0.0) and sight.project(tank.plan.pool).y < 400.0
}

test "from outside, the whole tank is in the picture, on a wide screen or a tall one" {
  sight = Camera(Gecko(World(1))).lens(each(screen, Point(390.0, 800.0)))
  expect sight.sees(Vector(each(0.0, 26.0), each(0.0, 15.0), 18.0), 0.0)
}

test "a point to her left in the picture is to her left on the ground, from either vantage" {
  tank = World(1)
  her = Gecko(tank)
  var camera = Camera(her)
  vantage = each(Vantage.behind_her, Vantage.outside(0.0))
  for _ in 0..240 { camera.follow(tank, her, vantage, tick) }

  // She starts out heading north.
  west = camera.lens(screen).project(camera.focus + Vector { x: -1.0 })
  bearing = camera.bearing(camera.lens(screen), her, west)
  expect bearing.y > 2.0 * bearing.x.abs()
}

test "through a whole game, she stays in the picture and the camera keeps its distance" {
  var walk = new_hunt(each(1, 5, 127, 612))
  var camera = Camera(walk.gecko)
  for _ in 0..6000 {
    if not walk.is_leading { walk.toggle_lead() }
    walk.advance(Steering {}, tick)
    camera.follow(walk.world.value, walk.gecko, :behind_her, tick)
    sight = camera.lens(screen)
    expect sight.sees(camera.focus, 0.0) and (sight.eye - camera.focus).length() > 2.0
  }

  expect walk.is_over()
}
