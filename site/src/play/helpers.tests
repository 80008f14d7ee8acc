import ../terrarium/world { World }
import ./hunt { Hunt }
import ./steering { Steering }

pub fn new_hunt(seed: Int) -> Hunt { Hunt(Frozen.of(World(seed))) }

// Lets her lead for up to a minute.
pub fn lead(edit walk: Hunt) {
  walk.toggle_lead()
  for _ in 0..240 {
    if walk.is_leading { walk.advance(Steering {}, 0.25) }
  }
}

pub fn finished_hunt(seed: Int) -> Hunt {
  var walk = new_hunt(seed)
  for _ in 0..5 { lead(edit walk) }
  walk
}
