// What the player is asking of the gecko, from the keys or from a pointer.
import ../geometry/plane { Point }

// `pace` is 1 for a walk. `turn` runs from -1, hard right, to 1, hard left.
pub data Steering { pace: F64 = 0.0, turn: F64 = 0.0 }

pub type Control = ahead | left | right | about | hurry

const scurry = 1.7

// These are the keys' positions, so they make a cross on any keyboard.
pub table control_for(code: Str) -> Control? {
  "ArrowUp" or "KeyW"         => :ahead
  "ArrowLeft" or "KeyA"       => :left
  "ArrowRight" or "KeyD"      => :right
  "ArrowDown" or "KeyS"       => :about
  "ShiftLeft" or "ShiftRight" => :hurry
  else                        => none
}

// She can't spin on the spot, so turning by itself takes her round a small circle.
pub fn from_keys(held: [Control]) -> Steering {
  turn = (if held.has(:left) { 1.0 } else { 0.0 }) - (if held.has(:right) { 1.0 } else { 0.0 })
  if held.has(:ahead) {
    return Steering { pace: if held.has(:hurry) { scurry } else { 1.0 }, turn }
  }

  Steering { pace: 0.35 * turn.abs(), turn }
}

// `offset` is where the pointer is from her: x is ahead and y is to her left, and at a length of 1
// she walks.
pub fn from_pointer(offset: Point) -> Steering {
  angle = Point { x: 1.0 }.angle_to(offset)
  Steering {
    pace: (offset.length() * angle.cos()).clamp(0.35, scurry),
    turn: (angle * 0.8).clamp(-1.0, 1.0),
  }
}

expect from_keys([]) == Steering {} and from_keys([:left, :right, :hurry]) == Steering {}
expect from_keys([:ahead, :right]) == Steering { pace: 1.0, turn: -1.0 }
expect from_pointer(Point(1.0, 0.0)) == Steering { pace: 1.0 }
expect from_pointer(Point(-1.0, 1.0)) == Steering { pace: 0.35, turn: 1.0 }
