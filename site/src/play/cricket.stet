// One cricket, which feeds, looks up, potters about and bolts.
import math { tau }
import random { Rng }
import ../geometry/ease { easing }
import ../geometry/frame { Frame }
import ../geometry/plane { Point }
import ../geometry/space { Vector }
import ../rules/crossing { is_step }
import ../rules/grid { Grid }
import ../rules/lattice { Face, Side }
import ../terrarium/plan { Material }
import ../terrarium/world { World }
import ./spot { Location, Spot }
import ./threat { Threat }

// In seconds. It feeds, and then watches for the rest of its round.
pub const round_lasts = 3.5
const feeding_lasts = 1.5
const warning_lasts = 0.5

// Two crickets whose clocks are closer than this are in step.
const least_lag = 0.1

// In cells a second. She hurries at 4.6.
const pottering_speed = 1.4
const running_speed = 8.0

pub table Mood     | title: Str {
  watching         | "watching"
  about_to_look_up | "about to look up"
  feeding          | "feeding"
  running          | "running"
}

pub type Cricket {
  pub readonly world: Frozen<World>,
  // What it started on, which tells it from the others.
  pub readonly origin: Material,
  pub readonly face: Face,
  // Where it is and where it's going, in its face's outline. `exit` is the side that `aim` is on.
  pub readonly at: Point,
  aim: Point,
  exit: Side? = none,
  // It turns from the one toward the other as it goes.
  pub readonly frame: Frame,
  bearing: Frame,
  pub readonly traveled: F64 = 0.0,
  is_running: Bool = false,
  // Where it last settled, or else where it started.
  home: Face,
  // The seconds since it began to feed.
  pub readonly clock: F64,
  rng: Rng,
}
  // It stays on cricket ground, and moves only by a crossing that she could make.
  claim is_on_its_ground(@world.value, @face)
  claim every method {
    identical(@world, old @world)
      and @origin == old @origin
      and (@face == old @face or is_step(@world.grid.value, old @face, @face))
  }
  // Unless it's running, it's within two crossings of its home, which moves just when it settles.
  claim @is_running or is_within_two(@world.grid.value, @home, @face)
  claim every method {
    @home == if old @is_running and not @is_running { @face } else { old @home }
  }

spec fn is_on_its_ground(tank: World, face: Face) -> Bool {
  tank.grid.value.is_surface(face)
    and tank.plan.material_of(face) is not (:glass | :pane | :lid | :water)
    and tank.facet(face).posture() != :upside_down
}

spec fn is_within_two(ground: Grid, from: Face, to: Face) -> Bool {
  to == from or any first in 0..4 {
    next = crossing.cross(ground, from, first).face
    to == next or any second in 0..4 { to == crossing.cross(ground, next, second).face }
  }
}

pub fn Cricket.new(tank: Frozen<World>, face: Face, clock: F64) -> Cricket {
  require tank.grid.value.is_surface(face) and tank.value.facet(face).is_cricket_ground()
  claim identical(result.world, tank) and result.face == face and result.home == face
  claim result.origin == tank.plan.material_of(face)

  facet = tank.value.facet(face)
  var rng = random.stream(tank.seed, Int(facet.material))
  at = facet.outline.center()
  frame = frame_at(tank.value, Spot { face, at, heading: Point.at_angle(tau * rng.float()) })
  Cricket {
    world: tank,
    origin: facet.material,
    face,
    at,
    aim: at,
    frame,
    bearing: frame,
    home: face,
    clock,
    rng,
  }
}

fn frame_at(tank: World, spot: Spot) -> Frame {
  normal = tank.facet(spot.face).normal
  Frame(spot.forward(tank).without(normal), normal)
}

pub fn Cricket.location(self) -> Location { Location { face: @face, at: @at } }

pub fn Cricket.position(self) -> Vector { @location().position(@world.value) }

pub fn Cricket.mood(self) -> Mood {
  if @is_running { return :running }
  if @clock >= feeding_lasts { return :watching }
  if @clock >= feeding_lasts - warning_lasts { :about_to_look_up } else { :feeding }
}

// Whether a cricket that settled now would be in step with this one.
pub fn Cricket.is_starting_round(self) -> Bool {
  not @is_running and (@clock < least_lag or @clock > round_lasts - least_lag)
}

// She has just been steered, turned about or led.
pub fn Cricket.notice(edit self, her: Threat) {
  // Only one that's watching takes fright, and it doesn't move until its next tick.
  claim old @mood() == :watching or identical(self, old self)
  claim @face == old @face

  if @mood() != :watching or not her.shows_from(@face) { return }
  side = her.escape_from(@world.value, @face) else return
  @is_running = true
  @head_for(side)
}

// It crosses one edge at most, so a tick has to be short.
pub fn Cricket.advance(edit self, her: Threat, seconds: F64, may_settle: Bool = true) {
  // It never goes over her face.
  claim @face == old @face or @face != her.face()

  turn_rate = if @is_running { 40.0 } else { 14.0 }
  @frame = @frame.turned(@frame.spin_to(@bearing) * easing(turn_rate, seconds))
  if @is_running { @run(her, seconds, may_settle) } else { @potter(her, seconds) }
}

// She may have moved, so it thinks again at each edge, and before it settles.
fn Cricket.run(edit self, her: Threat, seconds: F64, may_settle: Bool) {
  proved require @is_running

  if not @go(running_speed * seconds) { return }
  if @exit is some(side) {
    @cross(side, her.face())
    @head_for(her.escape_from(@world.value, @face))
  } else if her.escape_from(@world.value, @face) is some(side) {
    @head_for(side)
  } else if may_settle {
    @is_running = false
    @home = @face
    @clock = 0.0
  }
}

fn Cricket.potter(edit self, her: Threat, seconds: F64) {
  if @mood() == :feeding and @go(pottering_speed * seconds) and @exit is some(side) {
    @cross(side, her.face())
    @head_for(none)
  }

  @clock += seconds
  if @clock >= round_lasts {
    @clock -= round_lasts
    if @rng.chance(0.6) { @head_for(@rng.below(4)) }
  }
}

// With no side to leave by, it picks a point off the middle, so that two don't stand together.
fn Cricket.head_for(edit self, exit: Side?) {
  outline = @world.value.facet(@face).outline
  @exit = exit
  @aim = match exit {
    some(side) => outline.edge(side).0.mix(outline.edge(side).1, 0.5)
    none => outline.center().mix(outline.corners[@rng.below(4)], 0.35 * @rng.float())
  }

  if @aim == @at { return }
  @bearing = frame_at(@world.value, Spot { face: @face, at: @at, heading: (@aim - @at).unit() })
}

// Returns whether it has come to its aim. A face is convex, so it stays on that all the way.
fn Cricket.go(edit self, distance: F64) -> Bool {
  way = @aim - @at
  has_come = way.length() <= distance
  @at = if has_come { @aim } else { @at + way.unit() * distance }
  @traveled += min(distance, way.length())
  has_come
}

// It stays at the edge if it may not go beyond.
fn Cricket.cross(edit self, side: Side, hers: Face) {
  arrival = crossing.cross(@world.grid.value, @face, side)
  beyond = @world.value.facet(arrival.face)
  if arrival.face == hers or not beyond.is_cricket_ground() { return }
  if not @is_running and not @is_near_home(arrival.face) { return }
  (from, to) = beyond.outline.edge(arrival.side)
  @face = arrival.face
  @at = from.mix(to, 0.5)
}

fn Cricket.is_near_home(self, face: Face) -> Bool {
  claim if result { is_within_two(@world.grid.value, @home, face) }

  for first in 0..4 {
    next = crossing.cross(@world.grid.value, @home, first).face
    if next == face { return true }
    for second in 0..4 {
      if crossing.cross(@world.grid.value, next, second).face == face { return true }
    }
  }

  false
}
