// Flat geometry, with y pointing up. Walking over an edge and unfolding it are the same sum: lay
// the two faces flat, side by side.
import ../rules/lattice { Side, next_side }

pub data Point { x: F64 = 0.0, y: F64 = 0.0 }
pub Point is vector

pub fn Point.new(x: F64, y: F64) -> Point { Point { x, y } }
pub fn Point.at_angle(angle: F64) -> Point { Point(angle.cos(), angle.sin()) }
pub fn Point.dot(self, other: Point) -> F64 { @x * other.x + @y * other.y }
pub fn Point.length(self) -> F64 { @dot(self).sqrt() }
pub fn Point.unit(self) -> Point { self / max(@length(), 1e-12) }
pub fn Point.left(self) -> Point { Point(-@y, @x) }
pub fn Point.mix(self, other: Point, share: F64) -> Point { self + (other - self) * share }

// It's positive if `other` points to the left of this.
pub fn Point.cross(self, other: Point) -> F64 { @x * other.y - @y * other.x }
pub fn Point.angle_to(self, other: Point) -> F64 { @cross(other).atan2(@dot(other)) }

// A turn is given as the direction that it sends the x axis in.
pub fn Point.turned(self, turn: Point) -> Point { self * turn.x + @left() * turn.y }
pub fn Point.turn_to(self, other: Point) -> Point { Point(@dot(other), @cross(other)).unit() }

// A turn and then a slide, which changes no lengths.
pub data Motion { turn: Point = Point { x: 1.0 }, slide: Point = Point {} }

pub fn Motion.move(self, point: Point) -> Point { point.turned(@turn) + @slide }

pub fn Motion.then(self, next: Motion) -> Motion {
  Motion { turn: @turn.turned(next.turn), slide: next.move(@slide) }
}

// A face laid flat: four corners, counterclockwise.
pub data Outline { corners: [Point; 4] }

pub fn Outline.edge(self, side: Side) -> (Point, Point) {
  (@corners[side], @corners[next_side(side)])
}

pub fn Outline.center(self) -> Point {
  (@corners[0] + @corners[1] + @corners[2] + @corners[3]) / 4.0
}

// One of `count` slots that are spread evenly along its longer diagonal.
pub fn Outline.across(self, slot: Int, count: Int) -> Point {
  [a, b, c, d] = @corners
  (from, to) = if (c - a).length() >= (d - b).length() { (a, c) } else { (b, d) }
  from.mix(to, (F64(slot) + 0.5) / F64(count))
}

pub fn Outline.moved(self, motion: Motion) -> Outline {
  [a, b, c, d] = @corners
  Outline { corners: [motion.move(a), motion.move(b), motion.move(c), motion.move(d)] }
}

// How far a point is inside this side's line. It's negative beyond it.
pub fn Outline.clearance(self, side: Side, point: Point) -> F64 {
  (from, to) = @edge(side)
  (to - from).unit().cross(point - from)
}

// The motion that brings this outline up against another, so that the two given sides meet.
pub fn Outline.hinge(self, side: Side, other: Outline, other_side: Side) -> Motion {
  (from, to) = @edge(side)
  (other_from, other_to) = other.edge(other_side)
  turn = (to - from).turn_to(other_from - other_to)
  Motion { turn, slide: other_to - from.turned(turn) }
}

// The side by which a straight line from inside leaves, and how far away that is.
pub fn Outline.exit(self, from: Point, heading: Point) -> (Side, F64) {
  var nearest: (Side, F64) = (0, F64.infinity())
  for side in 0..4 {
    (start, end) = @edge(side)
    closing_speed = heading.cross((end - start).unit())
    if closing_speed <= 1e-9 { continue }
    distance = max(@clearance(side, from), 0.0) / closing_speed
    if distance < nearest.1 { nearest = (side, distance) }
  }

  nearest
}

// Outlines that only touch don't overlap. Both have to be convex.
pub fn Outline.overlaps(self, other: Outline) -> Bool {
  not @shuts_out(other) and not other.shuts_out(self)
}

fn Outline.shuts_out(self, other: Outline) -> Bool {
  [0, 1, 2, 3].any(side => other.corners.all(corner => @clearance(side, corner) < 1e-6))
}
