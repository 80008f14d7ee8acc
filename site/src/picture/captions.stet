// What's written beside the strip, and where. It's worked out without a pen, so it can be proved.
import math { tau }
import ../geometry/plane { Point }
import ../play/hunt { Find }
import ../strip/strip { Tile }

// In cells. It's long enough to show beyond a hiding place's star.
const shortest_line = 0.8

// A piece is marked with the number of its first face, counting from 1.
pub type Label = piece(number: Int) | hiding_place(Find)

// In pixels, with y pointing down.
pub data Area { low: Point, high: Point }

// A line joins it to `target`, which is the middle of the face that it names.
pub data Caption { label: Label, area: Area, target: Point }

// Where the middle of each tile is on a page, which has `scale` pixels to a cell. `drawn` has a
// box round each thing that's drawn there.
pub data Backdrop { centers: List<Point>, drawn: List<Area>, page: Point, scale: F64 }

pub fn Label.words(self) -> Text {
  match self {
    :piece(number) => "{number}"
    :hiding_place(find) => find.shelter.title
  }
}

// The position of the tile that it goes beside.
pub fn Label.tile(self) -> Int {
  match self {
    :piece(number) => number - 1
    :hiding_place(find) => find.step
  }
}

// In cells. Words in a wider font than this allows for are squeezed to fit.
fn Label.size(self) -> Point {
  (letter_width, height) = if self is :piece(_) { (0.31, 0.72) } else { (0.3, 0.88) }
  Point(letter_width * F64(@words().size) + height / 2.0, height)
}

// Its two ends. It starts at the caption's nearest point, so it never crosses its own words.
pub fn Caption.line(self) -> [Point; 2] {
  (low, high) = (@area.low, @area.high)
  [Point(@target.x.clamp(low.x, high.x), @target.y.clamp(low.y, high.y)), @target]
}

pub fn Area.around(points: [Point]) -> Area {
  claim every other: Area {
    if other.misses(result) { is_beside(other, points) }
  }

  var low = points[0], high = points[0]
  for i, point in points {
    invariant every at in points[..i] {
      not (at.x < low.x or at.y < low.y or at.x > high.x or at.y > high.y)
    }

    if point.x < low.x { low.x = point.x }
    if point.y < low.y { low.y = point.y }
    if point.x > high.x { high.x = point.x }
    if point.y > high.y { high.y = point.y }
  }

  Area { low, high }
}

pub fn Area.of_disc(center: Point, radius: F64) -> Area {
  Area { low: center - Point(radius, radius), high: center + Point(radius, radius) }
}

pub fn Area.center(self) -> Point { @low.mix(@high, 0.5) }
pub fn Area.size(self) -> Point { @high - @low }

fn Area.misses(self, other: Area) -> Bool {
  @high.x < other.low.x or other.high.x < @low.x or @high.y < other.low.y or other.high.y < @low.y
}

fn Area.misses_all(self, others: [Area]) -> Bool { others.all(other => @misses(other)) }

fn Area.is_on(self, page: Point) -> Bool {
  @low.x >= 0.0 and @low.y >= 0.0 and @high.x <= page.x and @high.y <= page.y
}

// Their lines may cross, since that hides no words.
fn Caption.keeps_off(self, other: Caption) -> Bool {
  @area.misses(other.area)
    and @area.misses(Area.around(other.line()))
    and other.area.misses(Area.around(@line()))
}

pub spec fn covers(area: Area, point: Point) -> Bool {
  area.low.x <= point.x <= area.high.x and area.low.y <= point.y <= area.high.y
}

// Whether the shape that has these corners is wholly to the left, right, top or bottom of an area.
pub spec fn is_beside(area: Area, corners: [Point]) -> Bool {
  not corners.any(at => at.x >= area.low.x)
    or not corners.any(at => at.x <= area.high.x)
    or not corners.any(at => at.y >= area.low.y)
    or not corners.any(at => at.y <= area.high.y)
}

// No point of the page is under two captions, and no caption runs off it.
pub spec fn are_clear(captions: [Caption], page: Point) -> Bool {
  every point: Point {
    every i, caption in captions {
      if covers(caption.area, point) {
        covers(Area { low: Point {}, high: page }, point)
          and every j in 0..i { not covers(captions[j].area, point) }
      }
    }
  }
}

// No caption is struck through by another's line.
pub spec fn are_uncrossed(captions: [Caption]) -> Bool {
  every i, caption in captions {
    every j, other in captions { i == j or is_beside(caption.area, other.line()) }
  }
}

// The position in her trail of the face that a label names.
pub spec fn named_by(label: Label) -> Int {
  match label {
    :piece(number) => number - 1
    :hiding_place(find) => find.step
  }
}

spec fn Backdrop.is_aimed(self, caption: Caption) -> Bool {
  tile = named_by(caption.label)
  0 <= tile < @centers.size and identical(caption.target, @centers[tile])
}

// Each piece has the number of its first face, and no other face is numbered.
pub spec fn number_the_pieces(labels: [Label], tiles: [Tile]) -> Bool {
  every number: Int {
    labels.has(:piece(number)) == (1 <= number <= tiles.size and tiles[number - 1].starts_piece)
  }
}

pub fn labels_for(tiles: [Tile], finds: [Find]) -> List<Label> {
  claim number_the_pieces(result, tiles)
  claim every find: Find { result.has(:hiding_place(find)) == finds.has(find) }

  var labels = List<Label>()
  for i, tile in tiles {
    if tile.starts_piece { labels.push(:piece(i + 1)) }
  }

  for find in finds { labels.push(:hiding_place(find)) }
  labels
}

// Each caption keeps off the drawing, and off the captions before it and their lines.
pub fn place(labels: [Label], behind: Backdrop) -> List<Caption> {
  claim result.map(caption => caption.label) == labels
  claim are_clear(result, behind.page)
  claim are_uncrossed(result)
  claim every caption in result { behind.is_aimed(caption) }

  claim every caption in result { caption.area.misses_all(behind.drawn) }

  var captions = List<Caption>()
  for label in labels { captions.push(behind.fit(label, captions)) }
  captions
}

fn Backdrop.fit(self, label: Label, earlier: [Caption]) -> Caption {
  claim result.label == label and @is_aimed(result)
  claim result.area.is_on(@page) and result.area.misses_all(@drawn)
  claim every other in earlier { result.keeps_off(other) }

  target = @centers[label.tile()]

  // In pixels to a cell. It's large enough to read, unless that would dwarf a long walk's tiles.
  var lettering = min(@scale.clamp(15.0, 32.0), 2.0 * @scale), rings = 9

  // A caption that has no room shrinks, since the plate can be zoomed, and looks a little further.
  loop {
    choices = @areas_around(target, label.size() * lettering, rings)

    // Most choices are ruled out by what's near, which is much quicker to go through.
    region = Area.around(choices.flat_map(area => [area.low, area.high]))
    near = @drawn.filter(area => not area.misses(region))
    for area in choices {
      if not area.is_on(@page) or not area.misses_all(near) { continue }
      caption = Caption { label, area, target }
      if (caption.line()[0] - target).length() < shortest_line * @scale { continue }
      if earlier.all(other => caption.keeps_off(other)) and area.misses_all(@drawn) {
        return caption
      }
    }

    lettering *= 0.8
    rings += 2
  }
}

// The nearest come first, and of those, the ones straight under, over or beside it.
fn Backdrop.areas_around(self, near: Point, size: Point, rings: Int) -> List<Area> {
  half = size / 2.0
  var areas = List<Area>()
  for ring in 0..rings {
    for sixteenth in [12, 4, 8, 0, 10, 14, 6, 2, 11, 13, 5, 3, 9, 15, 7, 1] {
      way = Point.at_angle(tau * F64(sixteenth) / 16.0)
      edge = near + way * ((0.9 + 0.2 * F64(ring)) * @scale)
      wanted = edge + Point(way.x * half.x, way.y * half.y) / max(way.x.abs(), way.y.abs())
      center =
        Point(wanted.x.clamp(half.x, @page.x - half.x), wanted.y.clamp(half.y, @page.y - half.y))
      areas.push(Area { low: center - half, high: center + half })
    }
  }

  areas
}
