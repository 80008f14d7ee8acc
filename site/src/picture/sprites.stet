// The small things that come and go: footprints, crickets, the scent, the hiding places' glimmer,
// and the drip that fills the dish.
import browser
import ../geometry/plane { Point }
import ../geometry/space { Vector, skyward }
import ../play/gecko
import ../play/hunt { Hunt }
import ../rules/grid
import ./brush { Pen }
import ./insect { Figure }
import ./lens { Lens }

pub type Look =
  | footprint(forward: Vector, left: Vector)
  | drip
  | spark(radius: F64)
  | glimmer
  | cricket(Figure)

pub data Sprite { look: Look, position: Vector, opacity: F64 = 1.0 }

// Older prints have dried, though the strip will still show them.
const wet_prints = 90

// In seconds.
const swallowing_lasts = 0.5

pub fn in_play(walk: Hunt, sight: Lens, time: F64) -> List<Sprite> {
  footprints(walk, sight.eye)
    + crickets(walk, sight)
    + drips(walk.world.plan.pool, time)
    + scent(walk, sight.eye, time)
    + glimmers(walk, time)
}

fn footprints(walk: Hunt, eye: Vector) -> List<Sprite> {
  tank = walk.world.value
  prints = walk.gecko.prints
  var found = List<Sprite>()
  for i in max(prints.size - wet_prints, 0)..prints.size {
    landed = prints[i].landed
    (position, normal) = (landed.position(tank), tank.facet(landed.face).normal)

    // A print is recorded as her snout passes it, a little before her foot gets there.
    is_made = walk.gecko.traveled - gecko.shoulder > F64(i + 1) * gecko.stride / 2.0
    if not is_made or normal.dot(eye - position) < 0.0 { continue }
    look = Look.footprint(landed.forward(tank), normal.cross(landed.forward(tank)))
    found.push(Sprite {
      look,
      position,
      opacity: 0.6 - 0.6 * F64(prints.size - i) / F64(wet_prints),
    })
  }

  found
}

// One that she has just caught is whisked into her mouth.
fn crickets(walk: Hunt, sight: Lens) -> List<Sprite> {
  var figures = walk.loose.map(loose => Figure(loose, sight))
  for caught in walk.catches {
    swallowed = (walk.seconds - caught.time) / swallowing_lasts
    if swallowed >= 1.0 or walk.is_over() { continue }
    figure = Figure(caught.prey, sight)
    position = figure.position.mix(walk.gecko.body_at(0.0).position, min(3.0 * swallowed, 1.0))
    figures.push(Figure { ..figure, position, size: figure.size * (1.0 - swallowed.powi(2)) })
  }

  figures.map(figure => Sprite { look: :cricket(figure), position: figure.back() })
}

// Pulses run along the scent, toward its end.
fn scent(walk: Hunt, eye: Vector, time: F64) -> List<Sprite> {
  var sparks = List<Sprite>()
  if walk.scent.seconds_left == 0.0 { return sparks }
  for i in (walk.scent.faces.find(walk.gecko.trail.here()) else 0) + 1..walk.scent.faces.size {
    facet = walk.world.value.facet(walk.scent.faces[i])
    position = facet.quad.center() + facet.normal * 0.12
    if facet.normal.dot(eye - position) < -0.5 { continue }
    pulse = (time * 7.0 - F64(i) * 0.9).sin()
    sparks.push(Sprite {
      look: :spark(0.075 + 0.025 * pulse),
      position,
      opacity: min(walk.scent.seconds_left, 1.0),
    })
  }

  sparks
}

// Sparks circle over each hiding place that she has yet to find.
fn glimmers(walk: Hunt, time: F64) -> List<Sprite> {
  var found = List<Sprite>()
  for place in walk.unfound() {
    facet = walk.world.value.facet(place.face)
    center = facet.quad.center()
    found.push(Sprite { look: :glimmer, position: center })
    for i in 0..7 {
      risen = (time * 0.3 + F64(i) / 7.0).floor_mod(1.0)
      round = (facet.quad.corners[0] - center).unit().turned(facet.normal * (time + F64(i) * 2.4))
      position = center + round * 0.5 + facet.normal * (0.1 + risen)
      found.push(Sprite { look: :spark(0.04), position, opacity: 1.0 - risen * risen })
    }
  }

  found
}

// A star shows through everything, so the puzzle is how to reach a hiding place, and not where it
// is.
pub fn paint_stars(pen: Pen, sight: Lens, walk: Hunt, time: F64) {
  for place in walk.unfound() {
    center = walk.world.value.facet(place.face).quad.center()
    if not sight.sees(center, 0.5) { continue }
    radius =
      (0.3 * sight.scale_at(center)).clamp(9.0, 24.0) * (1.0 + 0.2 * (time * 3.0 + center.x).sin())
    brush.star(pen, sight.project(center), radius, "#ffe9a3")
  }
}

fn drips(pool: Vector, time: F64) -> List<Sprite> {
  [0.0, 0.33, 0.67].map(delay => {
    fallen = (time * 0.3 + delay).floor_mod(1.0).powi(3)
    Sprite {
      look: :drip,
      position: pool + skyward * ((F64(grid.height) - 0.1 - pool.y) * (1.0 - fallen)),
    }
  })
}

pub fn paint(pen: Pen, sight: Lens, sprite: Sprite) {
  (at, scale) = (sight.project(sprite.position), sight.scale_at(sprite.position))
  pen.global_alpha = sprite.opacity * ((sprite.position - sight.eye).length() - 1.4).clamp(0.0, 1.0)
  match sprite.look {
    :footprint(forward, left) => {
      ahead = sight.project(sprite.position + forward * 0.1) - at
      brush.footprint(pen, at, ahead, sight.project(sprite.position + left * 0.1) - at, "#eafaff")
    }
    :spark(radius) => {
      brush.disc(pen, at, 2.2 * radius * scale + 1.0, "rgb(255 200 80 / 0.25)")
      brush.disc(pen, at, radius * scale + 0.5, "#ffe9a3")
    }
    :glimmer => brush.glow(pen, at, 1.3 * scale, "255 206 100", 0.8)
    :cricket(figure) => figure.paint(pen, sight)
    :drip => {
      brush.disc(pen, at, 0.11 * scale, "#8fdcf5")
      brush.disc(pen, at + Point(-0.03, -0.03) * scale, 0.04 * scale, "#fff")
    }
  }
}
