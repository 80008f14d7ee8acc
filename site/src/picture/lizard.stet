// Paints the gecko, a blue tokay with orange spots. Her pose comes only from how far she has
// traveled, so her feet stay planted at any speed.
import browser
import math { pi, tau }
import ../geometry/ease { smoothly }
import ../geometry/plane { Point }
import ../geometry/space { Vector }
import ../play/gecko { Gecko, body_length, shoulder, straddle, stride }
import ./brush { Pen }
import ./lens { Lens }

const hip = shoulder + stride

const outline = "#1d4660"
const skin = "#7cc8ec"
const pale = "#c9f0fb"
const spots = "#ff7b2e"

// Her radius at each distance behind her snout.
const profile = [
  (0.0, 0.055),
  (0.12, 0.115),
  (0.25, 0.155),
  (0.4, 0.1),
  (0.55, 0.13),
  (0.82, 0.17),
  (1.1, 0.125),
  (1.28, 0.075),
  (1.45, 0.085),
  (1.8, 0.05),
  (body_length, 0.012),
]

// A slice across her body.
data Joint { center: Vector, forward: Vector, left: Vector, up: Vector, radius: F64 }

data Leg { root: Vector, elbow: Vector, foot: Vector, toes: List<Vector> }

// `time` is in seconds, and swishes her tail.
pub fn paint(pen: Pen, sight: Lens, her: Gecko, time: F64) {
  spine = List.filled_by(61, i => joint(her, body_length * F64(i) / 60.0, time))
  legs = [
    leg(her, shoulder, 1.0),
    leg(her, shoulder, -1.0),
    leg(her, hip, 1.0),
    leg(her, hip, -1.0),
  ]
  paint_body(pen, sight, spine, "rgb(0 10 20 / 0.25)", lift: -0.8, swell: 0.04)
  for limb in legs { paint_leg(pen, sight, limb, outline, swell: 0.014) }
  paint_body(pen, sight, spine, outline, swell: 0.014)
  for limb in legs { paint_leg(pen, sight, limb, "#62b0da") }
  paint_body(pen, sight, spine, "#56a3d0")
  paint_body(pen, sight, spine, skin, lift: 0.2, girth: 0.8)
  paint_spots(pen, sight, spine)
  for side in [1.0, -1.0] { paint_eye(pen, sight, spine[5], side) }
}

fn radius_at(behind: F64) -> F64 {
  next = profile.partition_point(point => point.0 < behind).clamp(1, profile.size - 1)
  ((from, near), (to, far)) = (profile[next - 1], profile[next])
  near + (far - near) * (behind - from) / (to - from)
}

// A slice as it would be if she didn't sway, with its center on the ground.
fn footing(her: Gecko, behind: F64) -> Joint {
  (ahead, after) = (her.body_at(behind - 0.12), her.body_at(behind + 0.12))
  up = (ahead.normal + her.body_at(behind).normal + after.normal).unit()
  forward = (ahead.position - after.position).unit()
  Joint {
    center: her.body_at(behind).position,
    forward,
    left: up.cross(forward).unit(),
    up,
    radius: radius_at(behind),
  }
}

fn joint(her: Gecko, behind: F64, time: F64) -> Joint {
  ground = footing(her, behind)
  wriggle = (0.015 + 0.035 * behind) * (tau * her.traveled / stride - behind * 4.5).sin()
  swish = 0.3 * max(behind - hip, 0.0).powi(2) * (time * 1.7 - behind * 3.5).sin()
  Joint {
    ..ground,
    center: ground.center + ground.left * (wriggle + swish) + ground.up * (ground.radius + 0.02),
  }
}

// A foot stays on its footprint for half a stride, and then swings forward to the next. The hind
// feet are half a stride out of step with the front ones, which makes a trot.
fn leg(her: Gecko, behind: F64, side: F64) -> Leg {
  is_front = behind == shoulder
  offset = if is_front == (side > 0.0) { 0.5 } else { 0.0 }
  cycle = (her.traveled - behind) / stride - offset + 0.35
  swing = smoothly((cycle - cycle.floor()) * 2.0 - 1.0)
  ground = footing(her, her.traveled - (cycle.floor() + swing + offset) * stride)
  outward = ground.left * side
  foot = ground.center + outward * straddle + ground.up * (0.02 + 0.1 * (pi * swing).sin())
  root = joint(her, behind, 0.0).center
  bend = outward * 0.09 + ground.up * 0.05 + ground.forward * (if is_front { -0.08 } else { 0.1 })
  toes = [-0.5, 0.15, 0.8, 1.45, 2.1].map(
    angle => foot + (ground.forward * angle.cos() + outward * angle.sin()) * 0.1
  )
  Leg { root, elbow: root.mix(foot, 0.5) + bend, foot, toes }
}

// Her spots are on her back, so they don't show from beneath.
fn is_in_view(sight: Lens, slice: Joint) -> Bool {
  slice.up.dot((sight.eye - slice.center).unit()) > -0.25
}

// Her body is a string of balls, with a band that joins each to the next.
fn paint_body(
  pen: Pen,
  sight: Lens,
  spine: [Joint],
  color: Str,
  lift: F64 = 0.0,
  girth: F64 = 1.0,
  swell: F64 = 0.0,
) {
  balls = spine.map(slice => {
    center = slice.center + slice.up * (slice.radius * lift)
    (sight.project(center), (slice.radius * girth + swell) * sight.scale_at(center))
  })

  pen.begin_path()
  for i in 1..balls.size {
    ((from, near), (to, far)) = (balls[i - 1], balls[i])
    angle = Point { x: 1.0 }.angle_to(to - from) + pi / 2.0
    pen.move_to(from.x + near * angle.cos(), from.y + near * angle.sin())
    pen.arc(from.x, from.y, near, angle, angle + pi)
    pen.arc(to.x, to.y, far, angle + pi, angle + tau)
  }

  pen.fill_style = color
  pen.fill()
}

fn paint_leg(pen: Pen, sight: Lens, limb: Leg, color: Str, swell: F64 = 0.0) {
  (foot, scale) = (sight.project(limb.foot), sight.scale_at(limb.foot))
  brush.line(
    pen,
    [sight.project(limb.root), sight.project(limb.elbow), foot],
    (0.07 + 2.0 * swell) * scale,
    color,
  )
  for toe in limb.toes {
    brush.line(pen, [foot, sight.project(toe)], (0.024 + swell) * scale, color)
    brush.disc(
      pen,
      sight.project(toe),
      (0.022 + 0.6 * swell) * scale,
      if swell > 0.0 { color } else { pale },
    )
  }
}

fn paint_spots(pen: Pen, sight: Lens, spine: [Joint]) {
  for i in 8..spine.size - 4 by 3 {
    slice = spine[i]
    if not is_in_view(sight, slice) { continue }
    is_orange = i % 2 == 0
    for angle in [-0.8, 0.0, 0.8] {
      turn = angle + 0.2 * F64(i).sin()
      at = slice.center + (slice.up * turn.cos() + slice.left * turn.sin()) * (slice.radius * 0.85)
      radius = (0.008 + slice.radius * (if is_orange { 0.15 } else { 0.05 })) * sight.scale_at(at)
      brush.disc(pen, sight.project(at), radius, if is_orange { spots } else { pale })
    }
  }
}

fn paint_eye(pen: Pen, sight: Lens, head: Joint, side: F64) {
  center = head.center + head.left * (0.115 * side) + head.up * 0.08
  (at, radius) = (sight.project(center), 0.06 * sight.scale_at(center))
  slit = (sight.project(center + head.forward * 0.1) - at).unit() * (radius * 0.5)
  brush.disc(pen, at, radius * 1.2, outline)
  brush.disc(pen, at, radius, "#ffd75e")
  brush.line(pen, [at - slit, at + slit], radius * 0.45, "#17222b")
}
