import random
import ../play/gecko { Gecko }

const page = Point(1200.0, 600.0)

// A long walk with loops in it, and faces that are crossed more than once.
fn wanderer(tank: World, seed: Int) -> Gecko {
  var her = Gecko(tank), rng = random.new(seed)
  for _ in 0..1000 {
    her.turn(rng.normal() * 0.4)
    her.walk(tank, 0.3)
  }

  her
}

test "every tile has its face's true shape, and is hinged on the edge that she crossed" {
  seed = each(1..=4)
  tank = World(seed)
  her = wanderer(tank, seed)
  tiles = unfold(tank, her.trail, page).tiles
  expect tiles.map(tile => tile.face) == her.trail.faces
  expect Set.of(her.trail.faces).size < tiles.size
  expect tiles.count(tile => tile.starts_piece) < tiles.size / 5
  for i, tile in tiles {
    (flat, solid) = (tile.outline.corners, tank.facet(tile.face).quad.corners)
    for a in 0..4 {
      b = (a + 1) % 4
      expect (flat[a] - flat[b]).length().is_near((solid[a] - solid[b]).length(), 1e-6)
      if tile.starts_piece { continue }
      for c in 0..4 {
        if tile.face.corner(a) != tiles[i - 1].face.corner(c) { continue }
        expect (flat[a] - tiles[i - 1].outline.corners[c]).length() < 1e-6
      }
    }
  }
}

test "no tile hides another, or lies off the page" {
  seed = each(1..=4)
  tank = World(seed)
  laid = unfold(tank, wanderer(tank, seed).trail, each(page, Point(360.0, 500.0)))
  for i, tile in laid.tiles {
    expect tile.outline.corners.all(at => 0.0 < at.x < laid.size.x and 0.0 < -at.y < laid.size.y)
    expect not laid.tiles[..i].any(earlier => earlier.outline.overlaps(tile.outline))
  }
}

test "a straight walk round a corner unfolds into a straight line of footprints" {
  tank = World(1)
  var her = Gecko(tank)
  her.turn(180.0.to_radians())
  her.walk(tank, 9.0)
  tiles = unfold(tank, her.trail, page).tiles
  prints = her.prints.map(print => tiles[print.step].placement.move(print.at))
  expect prints.size == 28
  for i in 2..prints.size {
    expect (prints[i] - prints[i - 2] - (prints[2] - prints[0])).length() < 0.09
  }
}

test "a gecko that hasn't moved has a strip of one face" {
  tank = World(1)
  expect unfold(tank, Gecko(tank).trail, page).tiles.map(tile => tile.face) == [tank.start]
}
