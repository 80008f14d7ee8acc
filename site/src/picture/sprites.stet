// The small things that come and go: footprints, and the drip that fills the dish.
import browser
import ../geometry/plane { Point }
import ../geometry/space { Vector, skyward }
import ../play/gecko
import ../play/hunt { Hunt }
import ../rules/grid
import ./brush { Pen }
import ./lens { Lens }

pub type Look = footprint(forward: Vector, left: Vector) | drip

pub data Sprite { look: Look, position: Vector, opacity: F64 = 1.0 }

// Older prints have dried, though the strip will still show them.
const wet_prints = 90

pub fn in_play(walk: Hunt, eye: Vector, time: F64) -> List<Sprite> {
  footprints(walk, eye) + drips(walk.world.plan.pool, time)
}

fn footprints(walk: Hunt, eye: Vector) -> List<Sprite> {
  tank = walk.world.value
  prints = walk.gecko.prints
  var found = List<Sprite>()
  for i in max(prints.size - wet_prints, 0)..prints.size {
    landed = prints[i].landed
    (position, normal) = (landed.position(tank), tank.facet(landed.face).normal)

    // A print is recorded as her snout passes it, a little before her foot gets there.
    is_made = walk.gecko.traveled - gecko.shoulder > F64(i + 1) * gecko.stride / 2.0
    if not is_made or normal.dot(eye - position) < 0.0 { continue }
    look = Look.footprint(landed.forward(tank), normal.cross(landed.forward(tank)))
    found.push(Sprite {
      look,
      position,
      opacity: 0.6 - 0.6 * F64(prints.size - i) / F64(wet_prints),
    })
  }

  found
}

fn drips(pool: Vector, time: F64) -> List<Sprite> {
  [0.0, 0.33, 0.67].map(delay => {
    fallen = (time * 0.3 + delay).floor_mod(1.0).powi(3)
    Sprite {
      look: :drip,
      position: pool + skyward * ((F64(grid.height) - 0.1 - pool.y) * (1.0 - fallen)),
    }
  })
}

pub fn paint(pen: Pen, sight: Lens, sprite: Sprite) {
  (at, scale) = (sight.project(sprite.position), sight.scale_at(sprite.position))
  pen.global_alpha = sprite.opacity
  match sprite.look {
    :footprint(forward, left) => {
      ahead = sight.project(sprite.position + forward * 0.1) - at
      brush.footprint(pen, at, ahead, sight.project(sprite.position + left * 0.1) - at, "#eafaff")
    }
    :drip => {
      brush.disc(pen, at, 0.11 * scale, "#8fdcf5")
      brush.disc(pen, at + Point(-0.03, -0.03) * scale, 0.04 * scale, "#fff")
    }
  }
}
