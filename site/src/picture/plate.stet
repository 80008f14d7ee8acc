// Paints the strip on paper, like a plate in a naturalist's book.
import browser
import math { tau }
import ../geometry/plane { Point }
import ../play/hunt { Find, Hunt }
import ../strip/strip { Tile }
import ../terrarium/plan { Material }
import ./brush { Pen }
import ./color { Color, color_of, rgb }

pub const paper = rgb(246, 237, 217)
const backing = "#e4d5b4"
const ink = "#33261c"

// In pixels to a cell, so that a short walk isn't blown up to fill the page.
const largest_scale = 90.0

// The strip, fitted to a page. `origin` is where its top left corner goes. It keeps the walk that
// it was made from, so that it can't be painted with another's footprints or materials.
pub type Plate {
  pub readonly walk: Hunt,
  pub readonly tiles: List<Tile>,
  page: Point,
  scale: F64,
  origin: Point,
}
  // The brief's rule: the strip lists exactly the faces that she walked, in order.
  claim @tiles.map(tile => tile.face) == @walk.gecko.trail.faces

pub fn Plate.new(walk: Hunt, page: Point) -> Plate {
  claim identical(result.walk, walk)

  laid = strip.unfold(walk.world.value, walk.gecko.trail, page)
  scale = min(largest_scale, min(page.x / laid.size.x, page.y / laid.size.y))
  Plate { walk, tiles: laid.tiles, page, scale, origin: (page - laid.size * scale) / 2.0 }
}

pub fn Plate.pixel(self, point: Point) -> Point { @origin + Point(point.x, -point.y) * @scale }

pub fn Plate.corners(self, tile: Tile) -> List<Point> {
  tile.outline.corners.map(corner => @pixel(corner))
}

// A material's color, thinned so that the footprints show on it.
pub fn wash(material: Material) -> Color { color_of(material).mix(paper, 0.3) }

// Paints the first `count` tiles, with all that belongs to them.
pub fn Plate.paint(self, pen: Pen, count: Int) {
  for i in 1..count {
    if @tiles[i].starts_piece { @paint_thread(pen, @tiles[i - 1], @tiles[i]) }
  }

  for tile in @tiles[..count] { brush.ring(pen, @corners(tile), 0.8 * @scale, backing) }
  for i, tile in @tiles[..count] {
    tint = wash(@walk.world.value.facet(tile.face).material) * (if i % 2 == 0 { 1.0 } else { 1.06 })
    brush.polygon(pen, @corners(tile), tint.css())
    brush.ring(pen, @corners(tile), 0.03 * @scale, paper.css())
  }

  @paint_prints(pen, count)
  for i, tile in @tiles[..count] {
    if tile.starts_piece { @write(pen, "{i + 1}", tile.outline.center(), 0.55) }
  }

  for find in @walk.finds {
    if find.step < count { @paint_find(pen, find) }
  }
}

fn Plate.paint_prints(self, pen: Pen, count: Int) {
  for print in @walk.gecko.prints {
    if print.step >= count { return }
    placement = @tiles[print.step].placement
    at = @pixel(placement.move(print.at))
    ahead = @pixel(placement.move(print.at + print.heading * 0.15)) - at
    brush.footprint(pen, at, ahead, ahead.left(), ink)
  }
}

// Dots join the two sides of a cut, unless the strip goes on in the next row.
fn Plate.paint_thread(self, pen: Pen, before: Tile, after: Tile) {
  (from, to) = (before.outline.center(), after.outline.center())
  if to.x < from.x { return }
  dots = ((to - from).length() * 3.5).to_int_clamped(1, 200)
  for i in 0..dots {
    brush.disc(pen, @pixel(from.mix(to, F64(i) / F64(dots))), 0.05 * @scale, "#a8926c")
  }
}

fn Plate.paint_find(self, pen: Pen, find: Find) {
  center = @tiles[find.step].outline.center()
  brush.disc(pen, @pixel(center), 0.45 * @scale, "#b4441c")
  brush.star(pen, @pixel(center), 0.36 * @scale, "#ffe9a3")
  @write(pen, find.shelter.title, center, 0.68)
}

// The nearest place for a caption, among those on the page that cover the fewest tiles.
fn Plate.free_spot(self, near: Point, half_size: Point) -> Point {
  reach = half_size + Point(0.75, 0.75) * @scale
  shifts = [1.1, 1.6].flat_map(
    far => [6, 2, 4, 0, 5, 7, 3, 1].map(eighth => Point.at_angle(tau * F64(eighth) / 8.0) * far)
  )
  spots = shifts.map(
    shift => Point(
      (near.x + shift.x * reach.x).clamp(half_size.x, @page.x - half_size.x),
      (near.y + shift.y * reach.y).clamp(half_size.y, @page.y - half_size.y),
    )
  )
  spots.min_by(spot => @tiles_within(spot, reach)) else near
}

fn Plate.tiles_within(self, center: Point, reach: Point) -> Int {
  @tiles.count(tile => {
    offset = @pixel(tile.outline.center()) - center
    offset.x.abs() < reach.x and offset.y.abs() < reach.y
  })
}

// Writes a caption beside a point of the strip. `size` is in cells, within what can be read.
fn Plate.write(self, pen: Pen, words: Str, beside: Point, size: F64) {
  height = size * @scale.clamp(15.0, 32.0)
  pen.font = "italic {height.to_fixed(2)}px Palatino, Georgia, serif"
  pen.text_align = :center
  pen.text_baseline = :middle
  at = @free_spot(@pixel(beside), Point(pen.measure_text(words).width + height, height * 1.3) / 2.0)
  pen.line_width = height * 0.3
  pen.stroke_style = paper.css()
  pen.stroke_text(words, at.x, at.y)
  pen.fill_style = ink
  pen.fill_text(words, at.x, at.y)
}
