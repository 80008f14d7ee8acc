// The gecko. Her head goes where it's steered, and the rest of her follows in its track.
import ../geometry/plane { Point }
import ../geometry/space { Vector }
import ../rules/trail { Trail, continues, path }
import ../terrarium/world { World }
import ./spot { Spot }
import ./way { Way }

// These are measured back from her snout.
pub const body_length = 2.1
pub const shoulder = 0.5

// How far she goes from one left footprint to the next, and how far out to the side they fall.
pub const stride = 0.64
pub const straddle = 0.28

const track_spacing = 0.04

// Where her snout was when she had traveled this far.
pub data Waypoint { traveled: F64, position: Vector, normal: Vector }

// `step` is the position in the trail of the face that she was on, and `at` and `heading` are in
// that face's outline. A foot may reach over the edge, so `landed` is where it really came down.
pub data Footprint { step: Int, at: Point, heading: Point, landed: Spot }

pub type Gecko {
  pub readonly trail: Trail,
  at: Point,
  heading: Point,
  pub readonly traveled: F64 = 0.0,
  pub readonly prints: List<Footprint> = [],
  track: List<Waypoint>,
}
  // Whatever she does, she only adds to her trail.
  claim every method { continues(@trail, old @trail) }
  claim every method except [walk, inch, pounce, dart] {
    identical(@trail, old @trail) and identical(@at, old @at)
  }
  // No footprint is ever moved or rubbed out.
  claim every method {
    @prints.size >= old @prints.size
      and every i, print in old @prints { identical(@prints[i], print) }
  }
  // Each footprint is on a face of the trail, and they come in the trail's order.
  claim every print in @prints { 0 <= print.step < @trail.faces.size }
  claim every i in 1..@prints.size { @prints[i - 1].step <= @prints[i].step }

// Whether her trail is on this world's ground, and began at its start.
pub spec fn Gecko.lives_in(self, tank: World) -> Bool {
  identical(@trail.grid, tank.grid) and @trail.faces[0] == tank.start
}

// She starts in the middle of her face, looking toward the back of the tank.
pub fn Gecko.new(tank: World) -> Gecko {
  claim result.lives_in(tank) and result.trail.faces == [tank.start]

  outline = tank.facet(tank.start).outline
  (from, to) = outline.edge(tank.start.side_toward(:north))
  heading = (from.mix(to, 0.5) - outline.center()).unit()
  track = straight_track(tank, Spot { face: tank.start, at: outline.center(), heading }, 0.0)
  Gecko { trail: Trail(tank.grid, tank.start), at: outline.center(), heading, track }
}

// As if she had come to this spot in a straight line.
fn straight_track(tank: World, snout: Spot, traveled: F64) -> List<Waypoint> {
  backward = Spot { ..snout, heading: -snout.heading }
  var track = List<Waypoint>(), behind = 0.0
  while behind <= body_length + track_spacing {
    track.insert(0, waypoint(tank, backward.glide(tank, behind).0, traveled - behind))
    behind += track_spacing
  }

  track
}

fn waypoint(tank: World, spot: Spot, traveled: F64) -> Waypoint {
  Waypoint { traveled, position: spot.position(tank), normal: tank.facet(spot.face).normal }
}

// Her face is read from the trail, so she can't be on one that the trail doesn't have.
pub fn Gecko.spot(self) -> Spot { Spot { face: @trail.here(), at: @at, heading: @heading } }

// A positive angle turns her to the left.
pub fn Gecko.turn(edit self, angle: F64) {
  @heading = @heading.turned(Point.at_angle(angle)).unit()
}

pub fn Gecko.walk(edit self, tank: World, distance: F64) {
  proved require @lives_in(tank)

  var remaining = distance
  while remaining > 1e-9 {
    @inch(tank, min(remaining, track_spacing))
    remaining -= track_spacing
  }
}

fn Gecko.inch(edit self, tank: World, distance: F64) {
  proved require @lives_in(tank)

  // She ends up where the glide did, and her trail gets every face that it went over, and no other.
  spec glided = (old @spot()).glide(tank, distance)
  claim identical(@spot(), glided.0)
  claim @trail.faces == old @trail.faces + path(tank.grid.value, old @trail.here(), glided.1)[1..]

  (end, sides) = @spot().glide(tank, distance)
  @trail.cross_each(sides)
  @at = end.at
  @heading = end.heading
  @lay_track(tank, distance)
}

// She goes this far along a way, whose gates are struck off as she passes them. Returns whether
// she has come to its end.
pub fn Gecko.pounce(edit self, tank: World, edit ahead: Way, distance: F64) -> Bool {
  proved require @lives_in(tank) and ahead.starts_on(tank, @trail.here())
  claim ahead.starts_on(tank, @trail.here()) and ahead.end.face == old ahead.end.face
  claim if result { @trail.here() == ahead.end.face }

  until = @traveled + distance
  while ahead.gates.first() is some(gate) {
    if not @dart(tank, gate.exit(tank), until) { return false }
    beyond = @spot().carried_over(tank, gate.side)
    _ = @trail.cross(gate.side)
    @at = beyond.at
    @heading = beyond.heading
    _ = ahead.gates.remove(0)
  }

  @dart(tank, ahead.end.at, until)
}

// She goes straight for a point of her own face, until she has traveled so far. Returns whether she
// has come to it.
fn Gecko.dart(edit self, tank: World, aim: Point, until: F64) -> Bool {
  claim identical(@trail, old @trail)

  while (aim - @at).length() > 1e-6 {
    distance = min((aim - @at).length(), min(until - @traveled, track_spacing))
    if distance < 1e-9 { return false }
    was_facing = replace(edit @heading, (aim - @at).unit())

    // Her whole body whips round for what's behind her, or she'd land folded in two.
    if @heading.dot(was_facing) < -0.5 { @track = straight_track(tank, @spot(), @traveled) }
    @at += @heading * distance
    @lay_track(tank, distance)
  }

  true
}

// Her snout has just come this far.
fn Gecko.lay_track(edit self, tank: World, distance: F64) {
  claim identical(@spot(), old @spot())

  @traveled += distance
  @track.push(waypoint(tank, @spot(), @traveled))
  while @track[1].traveled < @traveled - body_length { _ = @track.remove(0) }
  if @traveled >= F64(@prints.size + 1) * stride / 2.0 { @leave_print(tank) }
}

// Her left and right feet take turns, starting with the left.
fn Gecko.leave_print(edit self, tank: World) {
  side = if @prints.size % 2 == 0 { 1.0 } else { -1.0 }
  outward = @heading.left() * side
  (reached, _) = Spot { ..@spot(), heading: outward }.glide(tank, straddle)
  landed = Spot { ..reached, heading: reached.heading.left() * -side }
  @prints.push(Footprint {
    step: @trail.faces.size - 1,
    at: @at + outward * straddle,
    heading: @heading,
    landed,
  })
}

// The part of her that's this far behind her snout.
pub fn Gecko.body_at(self, behind: F64) -> Waypoint {
  traveled = @traveled - behind
  next = @track.partition_point(point => point.traveled < traveled).clamp(1, @track.size - 1)
  (a, b) = (@track[next - 1], @track[next])
  share = ((traveled - a.traveled) / (b.traveled - a.traveled)).clamp(0.0, 1.0)
  Waypoint {
    traveled,
    position: a.position.mix(b.position, share),
    normal: a.normal.mix(b.normal, share).unit(),
  }
}
