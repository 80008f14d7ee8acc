import random { Rng }
import ../rules/crossing
import ../rules/lattice { Face }
import ../rules/survey { Survey }
import ../terrarium/world { World }
import ./hunt { Hunt }
import ./scent
import ./steering { Control, Steering }

pub fn new_hunt(seed: Int) -> Hunt { Hunt(Frozen.of(World(seed))) }

// Lets her lead for up to a minute.
pub fn lead(edit walk: Hunt) {
  walk.toggle_lead()
  for _ in 0..240 {
    if walk.is_leading { walk.advance(Steering {}, 0.25) }
  }
}

pub fn finished_hunt(seed: Int, rests: Bool = false) -> Hunt {
  var walk = new_hunt(seed)
  for _ in 0..5 {
    lead(edit walk)
    if rests {
      for _ in 0..8 { walk.advance(Steering {}, 0.25) }
    }
  }

  walk
}

// A walk with loops in it, of about three faces a second.
pub fn wandered_hunt(seed: Int, seconds: Int) -> Hunt {
  var walk = new_hunt(seed), rng = random.new(seed)
  for _ in 0..seconds {
    walk.advance(Steering { pace: 1.0, turn: rng.float() * 2.0 - 1.0 }, 1.0)
  }

  walk
}

// The fewest that she'd need. It's counted here, so that no slip in the game's own count is shared.
pub fn crossings_between(tank: World, from: Face, to: Face) -> Int {
  var reached = Set.of([from]), rim: List<Face> = [from], crossings = 0
  while not reached.has(to) {
    expect not rim.is_empty()
    var next = List<Face>()
    for face in rim {
      for side in 0..4 {
        beyond = crossing.cross(tank.grid.value, face, side).face
        if not reached.has(beyond) { next.push(beyond) }
        reached.add(beyond)
      }
    }

    rim = next
    crossings += 1
  }

  crossings
}

// It's from README.md's words, and not from the game's own rule.
pub fn expect_cricket_ground(tank: World, face: Face) {
  expect not ["glass", "pane", "lid", "water"].has(tank.plan.material_of(face).name)
  expect tank.facet(face).posture().title != "Upside down"
}

// A patient player, who has only the keys, and can change them four times a second. `way` is
// surveyed from the cricket that's being stalked.
pub type Stalker { way: Survey? = none, rng: Rng = random.new(1) }

pub fn Stalker.new() -> Stalker { Stalker {} }

pub fn Stalker.keys(edit self, walk: Hunt) -> List<Control> {
  (tank, here, prey) = (walk.world.value, walk.gecko.trail.here(), walk.loose[0])
  known = @way?.crossings_to(here)
  if known is none or ((known else 0) < 12 and @way?.crossings_to(prey.face) != 0) {
    @way = Survey.until(tank.grid, prey.face, (face, _) => face == here)
  }

  way = @way else panic("it was just surveyed")
  crossings = way.crossings_to(here) else panic("she can't get to it")
  if crossings <= 8 and (prey.mood() == :running or prey.clock > 1.25) { return [] }
  angles = [0, 1, 2, 3]
    .map(side => crossing.cross(tank.grid.value, here, side).face)
    .filter(next => way.crossings_to(next) == crossings - 1)
    .filter_map(next => scent.turn_to_follow(tank, [here, next], walk.gecko.spot()))
  angle = angles.min_by(turn => turn.abs()) else 0.0
  turn = if angle > 0.0 { Control.left } else { Control.right }

  // She can't turn on the spot, and could circle a small face for ever.
  if angle.abs() < 0.3 or @rng.chance(0.1) { return [:ahead] }
  if angle.abs() < 0.6 { [:ahead, turn] } else { [turn] }
}

// Stalks for up to ten minutes, until so many are caught. Returns the keys held in each frame.
pub fn stalk(edit walk: Hunt, total: Int) -> List<List<Control>> {
  var player = Stalker(), frames = List<List<Control>>()
  while walk.catches.size < total and frames.size < 2400 {
    caught = walk.catches.size
    held = player.keys(walk)
    walk.advance(steering.from_keys(held), 0.25)
    frames.push(held)
    if walk.catches.size > caught { player = Stalker() }
  }

  frames
}

// Stalks until there's a cricket to pounce on, or none is left. Returns the keys held in each
// frame.
pub fn stalk_into_reach(edit walk: Hunt) -> List<List<Control>> {
  var player = Stalker(), frames = List<List<Control>>()
  while not walk.can_pounce() and not walk.loose.is_empty() {
    held = player.keys(walk)
    walk.advance(steering.from_keys(held), 0.25)
    frames.push(held)
    expect frames.size < 2400
  }

  frames
}
