// Paints the strip on paper, like a plate in a naturalist's book.
import browser
import ../geometry/plane { Point }
import ../play/hunt { Find, Hunt }
import ../strip/strip { Tile }
import ../terrarium/plan { Material }
import ./brush { Lettering, Pen }
import ./captions {
  Area, Backdrop, Caption, are_clear, are_uncrossed, is_beside, number_the_pieces,
}
import ./color { Color, color_of, rgb }

pub const paper = rgb(246, 237, 217)
const backing = "#e4d5b4"
const ink = "#33261c"
const blue_ink = "#14459c"

// In pixels to a cell, so that a short walk isn't blown up to fill the page.
const largest_scale = 90.0

// In cells. A toe's pad reaches a quarter as far again.
const toe_length = 0.15
const medal_radius = 0.45

// The strip, fitted to a page. `origin` is where its top left corner goes. It keeps the walk that
// it was made from, so that it can't be painted with another's footprints or materials.
pub type Plate {
  pub readonly walk: Hunt,
  pub readonly tiles: List<Tile>,
  pub readonly captions: List<Caption>,
  page: Point,
  scale: F64,
  origin: Point,
}
  // The brief's rule: the strip lists exactly the faces that she walked, in order.
  claim @tiles.map(tile => tile.face) == @walk.gecko.trail.faces
  claim number_the_pieces(@captions.map(caption => caption.label), @tiles)
  claim every find: Find {
    @captions.map(caption => caption.label).has(:hiding_place(find)) == @walk.finds.has(find)
  }
  claim are_clear(@captions, @page)
  claim are_uncrossed(@captions)
  // Each caption's line ends in the middle of the face that it names.
  claim every caption in @captions {
    named = captions.named_by(caption.label)
    0 <= named < @tiles.size
      and identical(caption.line()[1], middle_on_page(@tiles[named], @origin, @scale))
  }
  // Nothing is written over any part of a face.
  claim every caption in @captions {
    every tile in @tiles {
      is_beside(caption.area, corners_on_page(tile, @origin, @scale))
    }
  }

pub fn Plate.new(walk: Hunt, page: Point) -> Plate {
  claim identical(result.walk, walk)

  laid = strip.unfold(walk.world.value, walk.gecko.trail, page)
  scale = min(largest_scale, min(page.x / laid.size.x, page.y / laid.size.y))
  origin = (page - laid.size * scale) / 2.0
  centers = laid.tiles.map(tile => middle_on_page(tile, origin, scale))
  faces = laid.tiles.map(tile => Area.around(corners_on_page(tile, origin, scale)))
  prints = walk.gecko.prints.map(print => {
    at = laid.tiles[print.step].placement.move(print.at)
    Area.of_disc(on_page(at, origin, scale), 1.25 * toe_length * scale)
  })

  medals = walk.finds.map(find => Area.of_disc(centers[find.step], medal_radius * scale))
  labels = captions.labels_for(laid.tiles, walk.finds)
  placed = captions.place(labels, Backdrop { centers, drawn: faces + prints + medals, page, scale })
  Plate { walk, tiles: laid.tiles, captions: placed, page, scale, origin }
}

fn on_page(point: Point, origin: Point, scale: F64) -> Point {
  origin + Point(point.x, -point.y) * scale
}

fn middle_on_page(tile: Tile, origin: Point, scale: F64) -> Point {
  on_page(tile.outline.center(), origin, scale)
}

fn corners_on_page(tile: Tile, origin: Point, scale: F64) -> List<Point> {
  tile.outline.corners.map(corner => on_page(corner, origin, scale))
}

pub fn Plate.pixel(self, point: Point) -> Point { on_page(point, @origin, @scale) }

pub fn Plate.corners(self, tile: Tile) -> List<Point> { corners_on_page(tile, @origin, @scale) }

// A material's color on paper, thinned so that the footprints show on it. The tank's five browns
// look alike without their grain, so here each has a color of its own.
pub table wash(material: Material) -> Color {
  :soil    => rgb(158, 126, 98)
  :log     => rgb(234, 164, 52)
  :bark    => rgb(222, 102, 118)
  :branch  => rgb(236, 224, 108)
  :coconut => rgb(186, 130, 210)
  else     => color_of(material).mix(paper, 0.3)
}

// Paints the first `count` tiles, with all that belongs to them.
pub fn Plate.paint(self, pen: Pen, count: Int) {
  for i in 1..count {
    if @tiles[i].starts_piece { @paint_thread(pen, @tiles[i - 1], @tiles[i]) }
  }

  for tile in @tiles[..count] { brush.ring(pen, @corners(tile), 0.8 * @scale, backing) }
  for tile in @tiles[..count] {
    brush.polygon(pen, @corners(tile), wash(@walk.world.value.facet(tile.face).material).css())
    brush.ring(pen, @corners(tile), 0.05 * @scale, paper.css())
  }

  @paint_prints(pen, count)
  shown = @captions.filter(caption => caption.label.tile() < count)
  for name in shown.filter(caption => caption.label is :hiding_place(_)) {
    @paint_line(pen, name)
    @paint_medal(pen, name.target)
  }

  // A star can cover a narrow face beside its own, so a number's line goes over the stars.
  for number in shown.filter(caption => caption.label is :piece(_)) { @paint_line(pen, number) }

  // These come last, so that nothing is painted over them.
  for caption in shown { write(pen, caption) }
}

fn Plate.paint_prints(self, pen: Pen, count: Int) {
  for print in @walk.gecko.prints {
    if print.step >= count { return }
    placement = @tiles[print.step].placement
    at = @pixel(placement.move(print.at))
    ahead = @pixel(placement.move(print.at + print.heading * toe_length)) - at
    brush.footprint(pen, at, ahead, ahead.left(), ink)
  }
}

// Dots join the two sides of a cut, unless the strip goes on in the next row.
fn Plate.paint_thread(self, pen: Pen, before: Tile, after: Tile) {
  (from, to) = (before.outline.center(), after.outline.center())
  if to.x < from.x { return }
  dots = ((to - from).length() * 3.5).to_int_clamped(1, 200)
  for i in 0..dots {
    brush.disc(pen, @pixel(from.mix(to, F64(i) / F64(dots))), 0.05 * @scale, "#a8926c")
  }
}

// It's blue and unbroken, so that it isn't taken for a footprint or for the dots across a cut.
fn Plate.paint_line(self, pen: Pen, caption: Caption) {
  // It's a pixel wide, unless that would be coarse beside a long walk's tiles.
  width = min(1.0, 0.14 * @scale)
  brush.line(pen, caption.line(), width, blue_ink)
  brush.disc(pen, caption.target, max(1.4 * width, 0.07 * @scale), blue_ink)
}

fn Plate.paint_medal(self, pen: Pen, center: Point) {
  brush.disc(pen, center, medal_radius * @scale, "#b4441c")
  brush.star(pen, center, 0.36 * @scale, "#ffe9a3")
}

// The words, and the rim of paper round them, stay inside the caption's area.
fn write(pen: Pen, caption: Caption) {
  claim Lettering.write.calls.size == 1
  claim before Lettering.write(_, painted) {
    match caption.label {
      :piece(number) => painted.to_int() == number
      :hiding_place(find) => painted == find.shelter.title
    }
  }

  (words, size) = (caption.label.words(), caption.area.size())
  height = size.y / 1.3
  rim = height * 0.3
  pen.font = "italic {height.to_fixed(2)}px Palatino, Georgia, serif"

  // Words that are narrower than their area slide along it, to meet their line.
  spare = max(1.0 - (pen.measure_text(words).width + rim) / size.x, 0.0)
  middle = caption.area.center()
  at = Point(middle.mix(caption.line()[0], spare).x, middle.y)
  pen.text_align = :center
  pen.text_baseline = :middle
  pen.line_width = rim
  pen.stroke_style = paper.css()
  pen.fill_style = ink
  Lettering.write(pen, words, at, size.x - rim)
}
