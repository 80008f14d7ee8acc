// The faces that she walked, unfolded. The pieces of the ribbon are set out like words on a page.
import ../geometry/plane { Motion, Outline, Point }
import ../rules/lattice { Face }
import ../rules/trail { Trail }
import ../terrarium/world { World }
import ./ribbon { Piece }

const gap = 1.7
const shortest_piece = 5.0

// `outline` is the face's own outline, moved by `placement`.
pub data Tile { face: Face, placement: Motion, outline: Outline, starts_piece: Bool }

// Its top left corner is at zero, and y points up, so every y is negative.
pub data Strip { tiles: List<Tile>, size: Point }

// Where each face goes, and whether it starts a piece.
type Rows { placements: List<(Motion, Bool)> = [], size: Point = Point { y: gap } }

// `page` is the size of what it will be shown on.
pub fn unfold(tank: World, walked: Trail, page: Point) -> Strip {
  proved require identical(walked.grid, tank.grid)

  // The brief's rule: the strip lists exactly the faces that she walked, in order.
  claim result.tiles.map(tile => tile.face) == walked.faces

  rows = best_rows(tank, walked.faces, page)
  var tiles = List<Tile>()
  for i, face in walked.faces {
    (placement, starts_piece) = rows.placements[i]
    tiles.push(Tile {
      face,
      placement,
      outline: tank.facet(face).outline.moved(placement),
      starts_piece,
    })
  }

  Strip { tiles, size: rows.size }
}

// Tries a few widths, and keeps the one that can be shown largest.
fn best_rows(tank: World, faces: [Face], page: Point) -> Rows {
  likely = (F64(faces.size) * 5.0 * page.x / page.y).sqrt()
  tries =
    [0.8, 0.9, 1.0, 1.1, 1.25].map(stretch => in_rows(tank, faces, max(likely * stretch, 16.0)))
  tries.max_by(rows => min(page.x / rows.size.x, page.y / rows.size.y))
    else panic("nothing was tried")
}

fn in_rows(tank: World, faces: [Face], width: F64) -> Rows {
  var rows = Rows {}, done = 0
  while done < faces.size {
    var row = List<Piece>(), room = width
    while done < faces.size and room >= shortest_piece {
      piece = ribbon.first_piece(tank, faces[done..], room)
      done += piece.placements.size
      room -= piece.size.x + gap
      row.push(piece)
    }

    rows.add(row)
  }

  rows
}

fn Rows.add(edit self, row: [Piece]) {
  height = row.map(piece => piece.size.y).max() else return
  var left = gap
  for piece in row {
    slide = Point(left, -@size.y - (height + piece.size.y) / 2.0)
    for i, placement in piece.placements {
      @placements.push((placement.then(Motion { slide }), i == 0))
    }

    left += piece.size.x + gap
  }

  @size = Point(max(@size.x, left), @size.y + height + gap)
}
