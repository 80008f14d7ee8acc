// The camera, for which down is wherever the gecko's feet are. It hangs on springs, so however
// sharp an edge is, the view rolls over it.
import ../geometry/ease { easing, smoothly }
import ../geometry/frame { Frame }
import ../geometry/plane { Point }
import ../geometry/space { Vector, skyward }
import ../play/gecko { Gecko }
import ../rules/grid
import ../terrarium/shape { highest_soil }
import ../terrarium/world { World }
import ./hollow { Hollow, nearest_to_her }
import ./lens { Lens }

// From outside, the camera stands this many radians round from the front of the tank.
pub type Vantage = behind_her | outside(angle: F64)

const tank_center = Vector(F64(grid.width), F64(grid.height) - 2.0, F64(grid.depth)) / 2.0
const outside_distance = 46.0
const following_distance = 3.3

// How far the eye is behind her, and to her right.
data Leash { behind: F64 = following_distance, aside: F64 = 0.0 }
Leash is vector

// In radians a second.
const fastest_roll = 2.6

// `remoteness` runs from 0 behind her to 1 outside the tank. `gaze` rises to 1 while she hangs
// upside down up high, where the view lifts and widens to take in the ground over her head.
// `den` is the hollow that she was last in.
pub type Camera {
  frame: Frame,
  spin: Vector = Vector {},
  gaze: F64 = 0.0,
  leash: Leash = Leash {},
  pub readonly den: Hollow? = none,
  pub readonly focus: Vector,
  pub readonly remoteness: F64 = 1.0,
}

pub fn Camera.new(her: Gecko) -> Camera {
  Camera { frame: outside_frame(0.0), focus: focus_on(her) }
}

fn focus_on(her: Gecko, behind: F64 = gecko.shoulder) -> Vector {
  part = her.body_at(behind)
  part.position + part.normal * 0.25
}

fn outside_frame(angle: F64) -> Frame { Frame(Vector(-angle.sin(), -0.26, -angle.cos()), skyward) }

// The camera looks this many radians above her, so that she's low in the picture.
fn Camera.headroom(self) -> F64 { 0.32 + 0.34 * @gaze }

// The camera rises to look over whatever is behind her, with a little to spare, if that helps.
fn Camera.following_frame(self, tank: World, her: Gecko) -> Frame {
  normal = tank.facet(her.trail.here()).normal
  up = (normal * 1.5 + her.body_at(0.4).normal).unit()
  forward = up.cross(her.spot().forward(tank).cross(normal))
  focus = focus_on(her)
  lowest = 0.62 - 0.2 * @gaze
  elevation = [lowest, 0.85, 1.1, 1.35].first_where(angle => {
    tank.is_clear(
      focus,
      focus + (up * (angle - 0.2).sin() - forward * (angle - 0.2).cos()) * following_distance,
    )
  })

  Frame(forward, up).tipped_down((elevation else lowest) - @headroom())
}

// In a hollow, the camera tips, comes nearer and steps aside, as far as it must to stay inside.
fn Camera.following(self, tank: World, her: Gecko) -> (Frame, Leash) {
  frame = @following_frame(tank, her)
  around = hollow.walled_by(tank, her.trail.here()) else return (frame, Leash {})
  (focus, at_her) = (focus_on(her), frame.tipped_down(@headroom()))
  inside = around.viewpoint(focus - at_her.forward * following_distance, focus) - focus
  back = Point(-inside.dot(at_her.forward), inside.dot(at_her.up))
  leash = Leash { behind: max(back.length(), nearest_to_her), aside: inside.dot(at_her.right()) }
  (frame.tipped_down(back.y.atan2(back.x)), leash)
}

pub fn Camera.follow(
  edit self,
  tank: World,
  her: Gecko,
  vantage: Vantage,
  seconds: F64,
  is_pouncing: Bool = false,
) {
  ((goal, leash), drift) = match vantage {
    :behind_her => (@following(tank, her), -seconds)
    :outside(angle) => ((outside_frame(angle), Leash {}), seconds)
  }

  pull = @frame.spin_to(goal) * 3.2
  @spin = @spin.mix(pull.unit() * min(pull.length(), fastest_roll), easing(11.0, seconds))
  @frame = @frame.turned(@spin * seconds)

  // A pounce could outrun the view, which therefore goes after her snout and not her shoulders.
  @focus = @focus.mix(
    focus_on(her, behind: if is_pouncing { 0.0 } else { gecko.shoulder }),
    easing(10.0, seconds),
  )
  is_hanging = her.body_at(0.0).normal.y < -0.7 and @focus.y > 7.0
  @gaze += ((if is_hanging { 1.0 } else { 0.0 }) - @gaze) * easing(1.6, seconds)
  @remoteness = (@remoteness + drift / 1.4).clamp(0.0, 1.0)
  @leash += (leash - @leash) * easing(3.2, seconds)
  if hollow.walled_by(tank, her.trail.here()) is some(around) { @den = around }
}

// The view grows with the window, but only as far as leaves room for her both across it and down.
fn following_focal_length(size: Point) -> F64 {
  min(max(0.3 * size.length(), 0.5 * size.y), min(1.05 * size.x, 0.6 * size.y))
}

// From outside, the tank is fitted beside `margin`, which is the share of the picture that's
// covered at the left and at the top.
pub fn Camera.lens(self, size: Point, margin: Point = Point {}) -> Lens {
  far = smoothly(@remoteness)
  distance = @leash.behind * (outside_distance / @leash.behind).pow(far)
  aim = @focus.mix(tank_center, (distance - @leash.behind) / (outside_distance - @leash.behind))

  // On a short leash the view widens, which makes up for half of how much nearer she is.
  closeness = (@leash.behind / following_distance).sqrt()
  wide = following_focal_length(size) * (1.0 - 0.22 * @gaze) * closeness
  narrow = min(1.2 * size.x * (1.0 - margin.x), 1.75 * size.y * (1.0 - margin.y))
  eye = aim - @frame.tipped_down(@headroom() * (1.0 - far)).forward * distance

  // The eye is lifted out of the soil, but never so far that it would crowd her or lose her.
  lift = (highest_soil(eye.z) + 0.6 - eye.y).clamp(0.0, max(@leash.behind - nearest_to_her, 0.0))
  shift = skyward * lift + @frame.right() * @leash.aside

  // The picture slides to make up for that, or she could be pushed off its edge.
  focal_length = wide + (narrow - wide) * far
  slide = Point(shift.dot(@frame.right()), -shift.dot(@frame.up)) * (focal_length / distance)
  Lens {
    eye: eye + shift,
    right: @frame.right(),
    up: @frame.up,
    forward: @frame.forward,
    size,
    middle: (size + Point(size.x * margin.x, size.y * margin.y) * far) / 2.0 + slide,
    focal_length,
  }
}

// Where a point of the picture is from her: x is ahead and y is to her left, in quarters of the
// picture's height. From behind her, ahead is always up the picture, even in the middle of a roll.
pub fn Camera.bearing(self, sight: Lens, her: Gecko, point: Point) -> Point {
  is_behind_her = @remoteness < 0.5
  from = if is_behind_her { @focus } else { her.body_at(gecko.shoulder).position }
  origin = sight.project(from)
  offset = (point - origin) / (sight.size.y / 4.0)
  if is_behind_her { return Point(-offset.y, -offset.x) }
  head = her.body_at(0.0)
  forward = (head.position - her.body_at(0.1).position).unit()
  ahead = sight.project(from + forward) - origin
  left = sight.project(from + head.normal.cross(forward)) - origin

  // Her ground is seen at a slant, so those two aren't at right angles in the picture. This solves
  // for how much of each makes up the offset.
  way = Point(offset.cross(left), ahead.cross(offset)) * ahead.cross(left).sign()
  way.unit() * offset.length()
}
