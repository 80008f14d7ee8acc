// Paints a field cricket. It's moved by its own clock, so it holds still while the game does.
import browser
import ../geometry/frame { Frame }
import ../geometry/plane { Point }
import ../geometry/space { Vector }
import ../play/cricket { Cricket, Mood }
import ./brush { Pen }
import ./lens { Lens }

// In pixels to a cell. A cricket that's seen any smaller is drawn larger than life.
const least_scale = 19.0

const shell = "#2b1a10"
const wing = "#6e4520"
const thigh = "#a9743a"
const limb = "#5c3a1c"
const sheen = "#d9a760"

// It's `size` times as large as life.
pub data Figure { position: Vector, frame: Frame, mood: Mood, clock: F64, traveled: F64, size: F64 }

// `pitch` is how far its body tips nose up, and `rise` is how high its legs lift it. `feelers` is
// its antennae's angle, up from straight ahead. All angles are in radians. From far off, the rim's
// color tells the moods apart before the pose does.
table stance(mood: Mood) -> Stance {
  :feeding          => Stance { pitch: -0.35, rise: 0.15, feelers: -0.05, rim: "#d8f7b8" }
  :about_to_look_up => Stance { pitch: 0.15, rise: 0.14, feelers: 0.75, rim: "#ffc531" }
  :watching         => Stance { pitch: 0.62, rise: 0.26, feelers: 1.55, rim: "#ff5d4a" }
  :running          => Stance { pitch: 0.0, rise: 0.2, feelers: 2.75, rim: "#ffffff" }
}

data Stance { pitch: F64, rise: F64, feelers: F64, rim: Literal }

// A line through these points, with round ends. They're in the cricket's own terms, where x is
// ahead, y is up and z is to its right.
data Stroke { points: List<Vector>, width: F64, color: Literal, has_rim: Bool = true }

pub fn Figure.new(insect: Cricket, sight: Lens) -> Figure {
  Figure {
    position: insect.position(),
    frame: insect.frame,
    mood: insect.mood(),
    clock: insect.clock,
    traveled: insect.traveled,
    size: max(least_scale / sight.scale_at(insect.position()), 1.0),
  }
}

fn Figure.in_space(self, own: Vector) -> Vector {
  @position + (@frame.forward * own.x + @frame.up * own.y + @frame.right() * own.z) * @size
}

// The middle of its back, which decides whether it can be seen.
pub fn Figure.back(self) -> Vector { @position + @frame.up * 0.2 }

pub fn Figure.paint(self, pen: Pen, sight: Lens) {
  scale = sight.scale_at(@position) * @size
  near_side = if @frame.right().dot(sight.eye - @position) < 0.0 { -1.0 } else { 1.0 }
  is_head_nearer = @frame.forward.dot(sight.eye - @position) > 0.0
  trunk = if is_head_nearer { @abdomen() + @head() } else { @head() + @abdomen() }
  strokes = @trappings() + @legs(-near_side) + trunk + @legs(near_side)
  drawn = strokes.map(stroke => stroke.points.map(point => sight.project(@in_space(point))))
  for i, stroke in strokes {
    if not stroke.has_rim { continue }
    brush.line(pen, drawn[i], stroke.width * scale + max(0.022 * scale, 1.8), stance(@mood).rim)
  }

  for i, stroke in strokes {
    brush.line(pen, drawn[i], stroke.width * scale, stroke.color)
  }
}

// A point of its body, which tips as a whole. It nods as it nibbles.
fn Figure.on_body(self, ahead: F64, up: F64, aside: F64 = 0.0) -> Vector {
  nod = if @mood == :feeding { 0.07 * (@clock * 25.0).sin() } else { 0.0 }
  tipped = Point(ahead, up).turned(Point.at_angle(stance(@mood).pitch + nod))
  Vector(tipped.x, tipped.y + stance(@mood).rise, aside)
}

fn Figure.abdomen(self) -> List<Stroke> {
  tails = [-1.0, 1.0].map(side => Stroke {
    points: [@on_body(-0.34, 0.0, 0.02 * side), @on_body(-0.54, 0.04, 0.1 * side)],
    width: 0.014,
    color: limb,
  })

  tails + [
    Stroke { points: [@on_body(-0.33, 0.0), @on_body(-0.1, 0.0)], width: 0.125, color: shell },
    Stroke { points: [@on_body(-0.24, 0.0), @on_body(0.04, 0.0)], width: 0.17, color: shell },
    Stroke {
      points: [@on_body(-0.24, 0.04), @on_body(0.0, 0.04)],
      width: 0.115,
      color: wing,
      has_rim: false,
    },
    Stroke {
      points: [@on_body(-0.28, 0.07), @on_body(0.03, 0.09)],
      width: 0.012,
      color: sheen,
      has_rim: false,
    },
    Stroke { points: [@on_body(0.08, 0.01), @on_body(0.12, 0.01)], width: 0.16, color: shell },
  ]
}

// Its antennae sweep as it feeds, and quiver when it's about to look up.
fn Figure.head(self) -> List<Stroke> {
  var strokes: List<Stroke> = [
    Stroke { points: [@on_body(0.21, 0.02), @on_body(0.23, -0.02)], width: 0.15, color: shell },
  ]
  sway = match @mood {
    :about_to_look_up => 0.25 * (@clock * 40.0).sin()
    :feeding => 0.2 * (@clock * 6.0).sin()
    else => 0.0
  }

  for side in [-1.0, 1.0] {
    root = @on_body(0.28, 0.04, 0.025 * side)
    points = [0.0, 0.25, 0.5, 0.75, 1.0].map(share => {
      reach = Point.at_angle(stance(@mood).feelers + 0.3 - 0.4 * share) * (0.62 * share)
      root + Vector(reach.x, reach.y, share * (side * (0.1 + 0.2 * share) + sway * share))
    })

    eye = [0.05, 0.045].map(up => @on_body(0.25, up, 0.05 * side))
    strokes.push(Stroke { points, width: 0.014, color: shell })
    strokes.push(Stroke {
      points: eye,
      width: if @mood == :watching { 0.055 } else { 0.035 },
      color: sheen,
      has_rim: false,
    })
  }

  strokes
}

// The great hind leg is cocked above its back, unless it's kicking off.
fn Figure.legs(self, side: F64) -> List<Stroke> {
  step = 0.05 * side * (@traveled * 14.0).sin()
  kick = if @mood == :running { 0.6 + 0.4 * (@traveled * 5.0).sin() } else { 0.0 }
  hip = @on_body(-0.02, -0.02, 0.08 * side)
  knee = Vector(-0.3, 0.33, 0.15 * side).mix(Vector(-0.33, 0.2, 0.13 * side), kick)
  heel = Vector(-0.36 + step, 0.01, 0.17 * side).mix(Vector(-0.68, 0.05, 0.15 * side), kick)
  fore = [(0.14, 0.27 + step), (0.06, 0.02 - step)].map(((from, to)) => {
    (root, foot) = (@on_body(from, -0.04, 0.06 * side), Vector(to, 0.0, 0.17 * side))
    Stroke {
      points: [root, root.mix(foot, 0.5) + Vector(0.0, 0.07, 0.03 * side), foot],
      width: 0.022,
      color: limb,
    }
  })

  fore + [
    Stroke {
      points: [hip, knee, heel, heel + Vector(-0.07, 0.0, 0.03 * side)],
      width: 0.024,
      color: limb,
    },
    Stroke { points: [hip, hip.mix(knee, 0.85)], width: 0.05, color: thigh },
    Stroke { points: [hip.mix(knee, 0.1), hip.mix(knee, 0.5)], width: 0.09, color: thigh },
  ]
}

// A scrap of leaf to feed on, or the streaks that it leaves as it runs.
fn Figure.trappings(self) -> List<Stroke> {
  match @mood {
    :feeding => [
      Stroke {
        points: [Vector(0.33, 0.03, -0.04), Vector(0.39, 0.03, 0.04)],
        width: 0.09,
        color: "#8fe04a",
      },
    ]
    :running => [-0.1, 0.0, 0.1].map(aside => Stroke {
      points: [Vector(-0.6, 0.2, aside), Vector(-1.1 + 2.0 * aside.abs(), 0.2, aside)],
      width: 0.02,
      color: "#ffffff90",
      has_rim: false,
    })
    else => []
  }
}
