import random
import ../rules/crossing
import ../rules/lattice { Face }
import ../terrarium/world { World }
import ./hunt { Hunt }
import ./steering { Steering }

pub fn new_hunt(seed: Int) -> Hunt { Hunt(Frozen.of(World(seed))) }

// Lets her lead for up to a minute.
pub fn lead(edit walk: Hunt) {
  walk.toggle_lead()
  for _ in 0..240 {
    if walk.is_leading { walk.advance(Steering {}, 0.25) }
  }
}

pub fn finished_hunt(seed: Int, rests: Bool = false) -> Hunt {
  var walk = new_hunt(seed)
  for _ in 0..5 {
    lead(edit walk)
    if rests {
      for _ in 0..8 { walk.advance(Steering {}, 0.25) }
    }
  }

  walk
}

// A walk with loops in it, of about three faces a second.
pub fn wandered_hunt(seed: Int, seconds: Int) -> Hunt {
  var walk = new_hunt(seed), rng = random.new(seed)
  for _ in 0..seconds {
    walk.advance(Steering { pace: 1.0, turn: rng.float() * 2.0 - 1.0 }, 1.0)
  }

  walk
}

// The fewest that she'd need. It's counted here, so that no slip in the game's own count is shared.
pub fn crossings_between(tank: World, from: Face, to: Face) -> Int {
  var reached = Set.of([from]), rim: List<Face> = [from], crossings = 0
  while not reached.has(to) {
    expect not rim.is_empty()
    var next = List<Face>()
    for face in rim {
      for side in 0..4 {
        beyond = crossing.cross(tank.grid.value, face, side).face
        if not reached.has(beyond) { next.push(beyond) }
        reached.add(beyond)
      }
    }

    rim = next
    crossings += 1
  }

  crossings
}

// It's from the ticket's words, and not from the game's own rule.
pub fn expect_cricket_ground(tank: World, face: Face) {
  expect not ["glass", "pane", "lid", "water"].has(tank.plan.material_of(face).name)
  expect tank.facet(face).posture().title != "Upside down"
}
