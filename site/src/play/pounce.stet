// A pounce: which cricket she pounces on, and by which way.
import ../terrarium/world { World }
import ./cricket { Cricket }
import ./gecko { Gecko }
import ./way { Way }

// It's measured from her snout, over the surfaces, so she can't reach through a leaf.
const reach = gecko.body_length

// In seconds.
const lasts = 0.25

// `prey` is the cricket as it was when she set off, and `ahead` is what's left of her way to it.
pub data Pounce { prey: Cricket, ahead: Way, has_arrived: Bool = false }

// At the nearest cricket in reach that's feeding or about to look up.
pub fn at_nearest(tank: World, her: Gecko, crickets: [Cricket]) -> Pounce? {
  claim (result is none) == crickets.all(insect => way_to(tank, her, insect) is none)
  claim if result is some(chosen) {
    any insect in crickets { identical(insect, chosen.prey) }
  }

  claim if result is some(chosen) {
    chosen.prey.mood() is :feeding | :about_to_look_up
      and chosen.ahead.length <= 2.1
      and chosen.ahead.starts_on(tank, her.trail.here())
      and chosen.ahead.end.face == chosen.prey.face
      and not chosen.has_arrived
  }

  claim if result is some(chosen) {
    every insect in crickets {
      if way_to(tank, her, insect) is some(other) { not other.length < chosen.ahead.length }
    }
  }

  var nearest: Pounce? = none
  for prey in crickets {
    ahead = way_to(tank, her, prey) else continue
    if nearest is some(rival) and not ahead.length < rival.ahead.length { continue }
    nearest = Pounce { prey, ahead }
  }

  nearest
}

fn way_to(tank: World, her: Gecko, insect: Cricket) -> Way? {
  if insect.mood() is :watching | :running { return none }
  way.between(tank, her.spot().location(), insect.location(), reach)
}

pub fn Pounce.advance(edit self, tank: World, edit her: Gecko, seconds: F64) {
  proved require her.lives_in(tank) and @ahead.starts_on(tank, her.trail.here())

  // A way keeps its whole length as its gates are struck off, so her speed is steady.
  speed = @ahead.length / lasts
  @has_arrived = her.pounce(tank, edit @ahead, speed * seconds)
}

pub fn Pounce.is_at(self, insect: Cricket) -> Bool {
  insect.origin == @prey.origin and insect.face == @prey.face
}
