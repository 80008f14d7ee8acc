// Paints the strip on paper, like a plate in a naturalist's book.
import browser
import ../geometry/plane { Point }
import ../play/hunt { Find, Hunt }
import ../strip/strip { Tile }
import ../terrarium/plan { Material }
import ./brush { Lettering, Pen }
import ./captions {
  Area, Backdrop, Caption, Label, Pin, are_clear, are_uncrossed, is_beside, mark_the_catches,
  number_the_pieces,
}
import ./color { Color, color_of, rgb }

pub const paper = rgb(246, 237, 217)
const backing = "#e4d5b4"
const ink = "#33261c"
const blue_ink = "#14459c"

// In pixels to a cell, so that a short walk isn't blown up to fill the page.
const largest_scale = 90.0

// In cells. A toe's pad reaches a quarter as far again.
const toe_length = 0.15
const badge_radius = 0.45

// A plate has about this many pixels along its diagonal, so that it's sharp when zoomed or saved.
const diagonal = 4000.0

// The strip, fitted to a page. `origin` is where its top left corner goes. It keeps the walk that
// it was made from, so that it can't be painted with another's footprints or materials.
pub type Plate {
  pub readonly walk: Hunt,
  pub readonly tiles: List<Tile>,
  pub readonly captions: List<Caption>,
  page: Point,
  scale: F64,
  origin: Point,
}
  // The brief's rule: the strip lists exactly the faces that she walked, in order.
  claim @tiles.map(tile => tile.face) == @walk.gecko.trail.faces
  claim number_the_pieces(@captions.map(caption => caption.label), @tiles)
  claim every find: Find {
    @captions.map(caption => caption.label).has(:hiding_place(find)) == @walk.finds.has(find)
  }
  // The strip marks exactly the crickets that she caught, since a mark is painted for each caption.
  claim mark_the_catches(@captions.map(caption => caption.label), @walk.catches)
  claim are_clear(@captions, @page)
  claim are_uncrossed(@captions)
  // Each caption's line ends on the face that it names.
  claim every caption in @captions {
    named = captions.named_by(caption.label)
    0 <= named < @tiles.size
      and is_pinned(
        caption.label,
        caption.line()[1],
        @captions.map(other => other.label),
        @tiles[named],
        @origin,
        @scale,
      )
  }
  // Nothing is written over any part of a face.
  claim every caption in @captions {
    every tile in @tiles {
      is_beside(caption.area, corners_on_page(tile, @origin, @scale))
    }
  }

// It's the middle of the tile, unless it's a badge that shares that with another. Then it's one of
// the slots in a row across the tile.
spec fn is_pinned(
  label: Label,
  target: Point,
  labels: [Label],
  tile: Tile,
  origin: Point,
  scale: F64,
) -> Bool {
  opaque

  sharing = labels.count(
    other => other is not :piece(_) and captions.named_by(other) == captions.named_by(label)
  )
  if label is :piece(_) or sharing == 1 {
    identical(target, middle_on_page(tile, origin, scale))
  } else {
    any slot in 0..sharing {
      identical(target, on_page(tile.outline.across(slot, sharing), origin, scale))
    }
  }
}

pub fn Plate.new(walk: Hunt, page: Point) -> Plate {
  claim identical(result.walk, walk)

  laid = strip.unfold(walk.world.value, walk.gecko.trail, page)
  scale = min(largest_scale, min(page.x / laid.size.x, page.y / laid.size.y))
  origin = (page - laid.size * scale) / 2.0
  faces = laid.tiles.map(tile => Area.around(corners_on_page(tile, origin, scale)))
  prints = walk.gecko.prints.map(print => {
    at = laid.tiles[print.step].placement.move(print.at)
    Area.of_disc(on_page(at, origin, scale), 1.25 * toe_length * scale)
  })

  labels = captions.labels_for(laid.tiles, walk.finds, walk.catches)
  pins = labels.map(label => Pin {
    label,
    target: target_of(label, labels, laid.tiles[label.tile()], origin, scale),
  })

  badges = pins
    .filter(pin => pin.label.has_badge())
    .map(pin => Area.of_disc(pin.target, badge_radius * scale))
  placed = captions.place(pins, Backdrop { drawn: faces + prints + badges, page, scale })
  Plate { walk, tiles: laid.tiles, captions: placed, page, scale, origin }
}

fn target_of(label: Label, labels: [Label], tile: Tile, origin: Point, scale: F64) -> Point {
  claim is_pinned(label, result, labels, tile, origin, scale)

  if not label.has_badge() { return middle_on_page(tile, origin, scale) }
  sharing = labels.filter(other => other.has_badge() and other.tile() == label.tile())
  if sharing.size == 1 { return middle_on_page(tile, origin, scale) }
  slot = sharing.find(label) else panic("it's one of the labels")
  on_page(tile.outline.across(slot, sharing.size), origin, scale)
}

fn on_page(point: Point, origin: Point, scale: F64) -> Point {
  origin + Point(point.x, -point.y) * scale
}

fn middle_on_page(tile: Tile, origin: Point, scale: F64) -> Point {
  on_page(tile.outline.center(), origin, scale)
}

fn corners_on_page(tile: Tile, origin: Point, scale: F64) -> List<Point> {
  tile.outline.corners.map(corner => on_page(corner, origin, scale))
}

pub fn Plate.pixel(self, point: Point) -> Point { on_page(point, @origin, @scale) }

pub fn Plate.corners(self, tile: Tile) -> List<Point> { corners_on_page(tile, @origin, @scale) }

// A material's color on paper, thinned so that the footprints show on it. The tank's five browns
// look alike without their grain, so here each has a color of its own.
pub table wash(material: Material) -> Color {
  :soil    => rgb(158, 126, 98)
  :log     => rgb(234, 164, 52)
  :bark    => rgb(222, 102, 118)
  :branch  => rgb(236, 224, 108)
  :coconut => rgb(186, 130, 210)
  else     => color_of(material).mix(paper, 0.3)
}

// Fits her walk to a page of this size, and has the canvas show that page. It's none if the canvas
// can't be painted on.
pub fn paint_page(walk: Hunt, page: Point, canvas: HTMLCanvasElement) -> Plate? {
  pen = try canvas.get_context("2d")
  brush.resize(canvas, pen, page, diagonal / page.length())
  fitted = Plate(walk, page)
  pen.fill_style = paper.css()
  pen.fill_rect(0, 0, page.x, page.y)
  fitted.paint(pen, fitted.tiles.size)
  fitted
}

// Paints the first `count` tiles, with all that belongs to them.
pub fn Plate.paint(self, pen: Pen, count: Int) {
  for i in 1..count {
    if @tiles[i].starts_piece { @paint_thread(pen, @tiles[i - 1], @tiles[i]) }
  }

  for tile in @tiles[..count] { brush.ring(pen, @corners(tile), 0.8 * @scale, backing) }
  for tile in @tiles[..count] {
    brush.polygon(pen, @corners(tile), wash(@walk.world.value.facet(tile.face).material).css())
    brush.ring(pen, @corners(tile), 0.05 * @scale, paper.css())
  }

  @paint_prints(pen, count)
  shown = @captions.filter(caption => caption.label.tile() < count)
  for caption in shown {
    match caption.label {
      :piece(_) => {}
      :hiding_place(_) => paint_star(pen, caption.target, @radius_of(caption))
      :cricket(_, _) => paint_cricket(pen, caption.target, @radius_of(caption))
    }
  }

  // A badge can cover a narrow face beside its own, so the lines go over the badges.
  for caption in shown { @paint_line(pen, caption) }

  // These come last, so that nothing is painted over them.
  for caption in shown { write(pen, caption) }
}

fn Plate.paint_prints(self, pen: Pen, count: Int) {
  for print in @walk.gecko.prints {
    if print.step >= count { return }
    placement = @tiles[print.step].placement
    at = @pixel(placement.move(print.at))
    ahead = @pixel(placement.move(print.at + print.heading * toe_length)) - at
    brush.footprint(pen, at, ahead, ahead.left(), ink)
  }
}

// Dots join the two sides of a cut, unless the strip goes on in the next row.
fn Plate.paint_thread(self, pen: Pen, before: Tile, after: Tile) {
  (from, to) = (before.outline.center(), after.outline.center())
  if to.x < from.x { return }
  dots = ((to - from).length() * 3.5).to_int_clamped(1, 200)
  for i in 0..dots {
    brush.disc(pen, @pixel(from.mix(to, F64(i) / F64(dots))), 0.05 * @scale, "#a8926c")
  }
}

// It's blue and unbroken, so that it isn't taken for a footprint or for the dots across a cut.
fn Plate.paint_line(self, pen: Pen, caption: Caption) {
  // It's a pixel wide, unless that would be coarse beside a long walk's tiles.
  width = min(1.0, 0.14 * @scale)
  [from, to] = caption.line()
  if caption.label.has_badge() {
    brush.line(pen, [from, to + (from - to).unit() * @radius_of(caption)], width, blue_ink)
  } else {
    brush.line(pen, [from, to], width, blue_ink)
    brush.disc(pen, to, max(1.4 * width, 0.07 * @scale), blue_ink)
  }
}

// In pixels. A badge shrinks so as not to lie on another.
pub fn Plate.radius_of(self, badge: Caption) -> F64 {
  var radius = badge_radius * @scale
  for other in @captions {
    if other.label == badge.label or not other.label.has_badge() { continue }
    radius = min(radius, (other.target - badge.target).length() / 2.0)
  }

  radius
}

fn paint_star(pen: Pen, center: Point, radius: F64) {
  brush.disc(pen, center, radius, "#b4441c")
  brush.star(pen, center, 0.8 * radius, "#ffe9a3")
}

// A cricket from the side, as lines and their widths, in a disc whose radius is 1.
const cricket_lines: List<(List<Point>, F64)> = [
  ([Point(-0.48, 0.14), Point(0.1, 0.06)], 0.3),
  ([Point(0.4, -0.02), Point(0.42, 0.04)], 0.3),
  ([Point(-0.05, 0.08), Point(-0.36, -0.3)], 0.16),
  ([Point(-0.36, -0.3), Point(-0.48, -0.44), Point(-0.58, 0.52), Point(-0.7, 0.52)], 0.07),
  ([Point(-0.02, 0.1), Point(-0.04, 0.4), Point(-0.16, 0.54)], 0.07),
  ([Point(0.18, 0.1), Point(0.36, 0.36), Point(0.42, 0.54)], 0.07),
  ([Point(-0.6, 0.12), Point(-0.86, 0.02)], 0.05),
  ([Point(0.46, -0.1), Point(0.5, -0.45), Point(0.3, -0.72), Point(-0.05, -0.82)], 0.05),
  ([Point(0.48, -0.1), Point(0.66, -0.32), Point(0.72, -0.52)], 0.05),
]

fn paint_cricket(pen: Pen, center: Point, radius: F64) {
  brush.disc(pen, center, radius, "#1f5130")
  for (points, width) in cricket_lines {
    brush.line(pen, points.map(point => center + point * radius), width * radius, "#fff3c9")
  }
}

// The words, and the rim of paper round them, stay inside the caption's area.
fn write(pen: Pen, caption: Caption) {
  claim Lettering.write.calls.size == 1
  claim before Lettering.write(_, painted) {
    match caption.label {
      :piece(number) => painted.to_int() == number
      :hiding_place(find) => painted == find.shelter.title
      :cricket(number, _) => painted == "Cricket {number}"
    }
  }

  (words, size) = (caption.label.words(), caption.area.size())
  height = size.y / 1.3
  rim = height * 0.3
  pen.font = "italic {height.to_fixed(2)}px Palatino, Georgia, serif"

  // Words that are narrower than their area slide along it, to meet their line.
  spare = max(1.0 - (pen.measure_text(words).width + rim) / size.x, 0.0)
  middle = caption.area.center()
  at = Point(middle.mix(caption.line()[0], spare).x, middle.y)
  pen.text_align = :center
  pen.text_baseline = :middle
  pen.line_width = rim
  pen.stroke_style = paper.css()
  pen.fill_style = ink
  Lettering.write(pen, words, at, size.x - rim)
}
