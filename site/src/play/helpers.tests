import random
import ../terrarium/world { World }
import ./hunt { Hunt }
import ./steering { Steering }

pub fn new_hunt(seed: Int) -> Hunt { Hunt(Frozen.of(World(seed))) }

// Lets her lead for up to a minute.
pub fn lead(edit walk: Hunt) {
  walk.toggle_lead()
  for _ in 0..240 {
    if walk.is_leading { walk.advance(Steering {}, 0.25) }
  }
}

pub fn finished_hunt(seed: Int, rests: Bool = false) -> Hunt {
  var walk = new_hunt(seed)
  for _ in 0..5 {
    lead(edit walk)
    if rests {
      for _ in 0..8 { walk.advance(Steering {}, 0.25) }
    }
  }

  walk
}

// A walk with loops in it, of about three faces a second.
pub fn wandered_hunt(seed: Int, seconds: Int) -> Hunt {
  var walk = new_hunt(seed), rng = random.new(seed)
  for _ in 0..seconds {
    walk.advance(Steering { pace: 1.0, turn: rng.float() * 2.0 - 1.0 }, 1.0)
  }

  walk
}
