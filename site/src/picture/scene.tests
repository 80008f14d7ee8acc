import random
import ../geometry/plane { Point }
import ../play/cricket { Cricket }
import ../play/helpers { new_hunt }
import ./insect { Figure }

fn looking_at(point: Vector, from: Vector) -> Lens {
  forward = (point - from).unit()
  right = forward.cross(Vector(0.1, 1.0, 0.2)).unit()
  size = Point(390.0, 800.0)
  Lens {
    eye: from,
    right,
    up: right.cross(forward),
    forward,
    size,
    middle: size / 2.0,
    focal_length: 400.0,
  }
}

test "a solid in front of a cricket hides it, and its own ground never does" {
  set_time_limit(120s)
  tank = new_hunt(each(1, 42)).world
  patches = scenery.patches(tank.value)
  ground = tank.facets.values().filter(facet => facet.is_cricket_ground())
  var rng = random.new(1), seen = 0, hidden = 0
  for facet in rng.sample(ground, 300) {
    bug = Cricket(tank, facet.face, 0.0)
    away = Vector(rng.normal(), rng.normal(), rng.normal()).unit()
    eye = bug.position() + away * (if rng.chance(0.5) { 4.0 } else { 46.0 })
    if eye.y < 0.0 or tank.value.is_opaque(eye) { continue }
    sight = looking_at(bug.position(), eye)
    figure = Figure(bug, sight)
    layers =
      back_to_front(sight, patches, [Sprite { look: :cricket(figure), position: figure.back() }])
    later = layers
      .find_where(layer => layer.is_sprite)
      .map(i => layers[i + 1..].map(layer => patches[layer.index]))
    if patches.any(patch => patch.opacity == 1.0 and patch.quad.blocks(eye, figure.back())) {
      hidden += 1
      if later is some(over) {
        expect over.any(patch => patch.opacity == 1.0 and patch.quad.blocks(eye, figure.back()))
      }
    } else {
      seen += 1
      expect later is some(over) and not over.any(patch => patch.quad == facet.quad)
    }
  }

  expect seen > 50 and hidden > 50
}
