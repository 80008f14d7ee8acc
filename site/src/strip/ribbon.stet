// Lays a trail flat by hinging each face to the one before, and cuts it where it won't lie flat.
import ../geometry/plane { Motion, Outline, Point }
import ../rules/crossing
import ../rules/lattice { Face }
import ../terrarium/world { World }

// A ribbon that wanders further than this from side to side is cut, so that it reads as a strip.
const tallest_piece = 6.0

// Where each face of a stretch of the trail lies, in a box whose lowest corner is at zero.
pub data Piece { placements: List<Motion>, size: Point }

// Takes as many of the faces as fit in this width without lying on each other, and at least one.
pub fn first_piece(tank: World, faces: [Face], width: F64) -> Piece {
  var placements: List<Motion> = [Motion {}], laid: List<Outline> = [tank.facet(faces[0]).outline]
  var piece = leveled(placements, laid)
  for i in 1..faces.size {
    placement = hinge(tank, faces[i - 1], faces[i]).then(placements[i - 1])
    outline = tank.facet(faces[i]).outline.moved(placement)
    if laid.any(earlier => earlier.overlaps(outline)) { break }
    placements.push(placement)
    laid.push(outline)
    longer = leveled(placements, laid)
    if longer.size.x > width or longer.size.y > tallest_piece { break }
    piece = longer
  }

  piece
}

fn hinge(tank: World, from: Face, to: Face) -> Motion {
  side = crossing.side_between(tank.grid.value, from, to) else panic("the trail has a gap")
  entry = crossing.cross(tank.grid.value, from, side).side
  tank.facet(to).outline.hinge(entry, tank.facet(from).outline, side)
}

// Turns the piece so that its last face is due right of its first.
fn leveled(placements: [Motion], laid: [Outline]) -> Piece {
  span = laid[laid.size - 1].center() - laid[0].center()
  turn = if laid.size == 1 { Point { x: 1.0 } } else { span.turn_to(Point { x: 1.0 }) }
  var low = laid[0].center().turned(turn), high = low
  for outline in laid {
    for corner in outline.moved(Motion { turn }).corners {
      low = Point(min(low.x, corner.x), min(low.y, corner.y))
      high = Point(max(high.x, corner.x), max(high.y, corner.y))
    }
  }

  Piece {
    placements: placements.map(motion => motion.then(Motion { turn, slide: -low })),
    size: high - low,
  }
}
