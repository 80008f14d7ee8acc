// One cricket, which feeds, looks up and potters about.
import math { tau }
import random { Rng }
import ../geometry/ease { easing }
import ../geometry/frame { Frame }
import ../geometry/plane { Point }
import ../geometry/space { Vector }
import ../rules/crossing
import ../rules/lattice { Face, Side }
import ../terrarium/plan { Material }
import ../terrarium/world { World }
import ./spot { Spot }

// In seconds. It feeds, and then watches for the rest of its round.
pub const round_lasts = 3.5
const feeding_lasts = 1.5
const warning_lasts = 0.5

// In cells a second.
const pottering_speed = 1.4

pub type Mood = watching | about_to_look_up | feeding

pub type Cricket {
  pub readonly world: Frozen<World>,
  // What it started on, which tells it from the others.
  pub readonly origin: Material,
  pub readonly face: Face,
  // Where it is and where it's going, in its face's outline. `exit` is the side that `aim` is on.
  at: Point,
  aim: Point,
  exit: Side? = none,
  pub readonly frame: Frame,
  pub readonly traveled: F64 = 0.0,
  // Where it last settled.
  home: Face,
  // The seconds since it began to feed.
  pub readonly clock: F64,
  rng: Rng,
}

pub fn Cricket.new(tank: Frozen<World>, face: Face, clock: F64) -> Cricket {
  require tank.grid.value.is_surface(face) and tank.value.facet(face).is_cricket_ground()

  facet = tank.value.facet(face)
  var rng = random.stream(tank.seed, Int(facet.material))
  at = facet.outline.center()
  forward = Spot { face, at, heading: Point.at_angle(tau * rng.float()) }.forward(tank.value)
  frame = Frame(forward.without(facet.normal), facet.normal)
  Cricket { world: tank, origin: facet.material, face, at, aim: at, frame, home: face, clock, rng }
}

pub fn Cricket.position(self) -> Vector { @world.value.facet(@face).quad.lift(@at) }

pub fn Cricket.mood(self) -> Mood {
  if @clock >= feeding_lasts { return :watching }
  if @clock >= feeding_lasts - warning_lasts { :about_to_look_up } else { :feeding }
}

// `hers` is the face that the gecko is on.
pub fn Cricket.advance(edit self, hers: Face, seconds: F64) {
  if @mood() == :feeding and @go(pottering_speed, seconds) and @exit is some(side) {
    @cross(side, hers)
    @head_for(none)
  }

  @clock += seconds
  if @clock >= round_lasts {
    @clock -= round_lasts
    if @rng.chance(0.6) { @head_for(@rng.below(4)) }
  }
}

// With no side to leave by, it picks a spot off the middle, so that two don't stand in one place.
fn Cricket.head_for(edit self, exit: Side?) {
  outline = @world.value.facet(@face).outline
  @exit = exit
  @aim = match exit {
    some(side) => outline.edge(side).0.mix(outline.edge(side).1, 0.5)
    none => outline.center().mix(outline.corners[@rng.below(4)], 0.35 * @rng.float())
  }
}

// Returns whether it has come to its aim. A face is convex, so it stays on that all the way.
fn Cricket.go(edit self, speed: F64, seconds: F64) -> Bool {
  (way, normal) = (@aim - @at, @world.value.facet(@face).normal)
  if way.length() < 1e-9 { return true }
  forward = Spot { face: @face, at: @at, heading: way.unit() }.forward(@world.value)
  spin = @frame.spin_to(Frame(forward.without(normal), normal))
  @frame = @frame.turned(spin * easing(8.0 * speed, seconds))
  distance = min(speed * seconds, way.length())
  @at += way.unit() * distance
  @traveled += distance
  distance == way.length()
}

// It stays at the edge if it may not go beyond.
fn Cricket.cross(edit self, side: Side, hers: Face) {
  arrival = crossing.cross(@world.grid.value, @face, side)
  beyond = @world.value.facet(arrival.face)
  if arrival.face == hers or not beyond.is_cricket_ground() { return }
  if not @is_near_home(arrival.face) { return }
  (from, to) = beyond.outline.edge(arrival.side)
  @face = arrival.face
  @at = from.mix(to, 0.5)
}

// Within two crossings.
fn Cricket.is_near_home(self, face: Face) -> Bool {
  for side in 0..4 {
    next = crossing.cross(@world.grid.value, @home, side).face
    if next == face or crossing.side_between(@world.grid.value, next, face) is not none {
      return true
    }
  }

  false
}
