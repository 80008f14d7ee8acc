// What's written beside the strip, and where. It's worked out without a pen, so it can be proved.
import math { tau }
import ../geometry/plane { Point }
import ../play/hunt { Catch, Find }
import ../strip/strip { Tile }

// In cells. It's long enough to show beyond a hiding place's star.
const shortest_line = 0.8

// A piece is marked with the number of its first face, counting from 1. Crickets count from 1 too,
// in the order caught, and `step` is the position of the catch in her trail.
pub type Label = piece(number: Int) | hiding_place(Find) | cricket(number: Int, step: Int)

// In pixels, with y pointing down.
pub data Area { low: Point, high: Point }

// A line joins it to `target`, which is on the face that it names.
pub data Caption { label: Label, area: Area, target: Point }

// A label, and the point that its line has to end at.
pub data Pin { label: Label, target: Point }

// A page, which has `scale` pixels to a cell. `drawn` has a box round each thing that's drawn
// there.
pub data Backdrop { drawn: List<Area>, page: Point, scale: F64 }

pub fn Label.words(self) -> Text {
  match self {
    :piece(number) => "{number}"
    :hiding_place(find) => find.shelter.title
    :cricket(number, _) => "Cricket {number}"
  }
}

// The position of the tile that it goes beside.
pub fn Label.tile(self) -> Int {
  match self {
    :piece(number) => number - 1
    :hiding_place(find) => find.step
    :cricket(_, step) => step
  }
}

// A badge is a hiding place's star, or a cricket's mark.
pub fn Label.has_badge(self) -> Bool { self is not :piece(_) }

// In cells. Words in a wider font than this allows for are squeezed to fit.
fn Label.size(self) -> Point {
  (letter_width, height) = if self is :piece(_) { (0.31, 0.72) } else { (0.3, 0.88) }
  Point(letter_width * F64(@words().size) + height / 2.0, height)
}

// Its two ends. It starts at the caption's nearest point, so it never crosses its own words.
pub fn Caption.line(self) -> [Point; 2] {
  (low, high) = (@area.low, @area.high)
  [Point(@target.x.clamp(low.x, high.x), @target.y.clamp(low.y, high.y)), @target]
}

pub fn Area.around(points: [Point]) -> Area {
  claim every other: Area {
    if other.misses(result) { is_beside(other, points) }
  }

  var low = points[0], high = points[0]
  for i, point in points {
    invariant every at in points[..i] {
      not (at.x < low.x or at.y < low.y or at.x > high.x or at.y > high.y)
    }

    if point.x < low.x { low.x = point.x }
    if point.y < low.y { low.y = point.y }
    if point.x > high.x { high.x = point.x }
    if point.y > high.y { high.y = point.y }
  }

  Area { low, high }
}

pub fn Area.of_disc(center: Point, radius: F64) -> Area {
  Area { low: center - Point(radius, radius), high: center + Point(radius, radius) }
}

pub fn Area.center(self) -> Point { @low.mix(@high, 0.5) }
pub fn Area.size(self) -> Point { @high - @low }

fn Area.misses(self, other: Area) -> Bool {
  @high.x < other.low.x or other.high.x < @low.x or @high.y < other.low.y or other.high.y < @low.y
}

fn Area.misses_all(self, others: [Area]) -> Bool { others.all(other => @misses(other)) }

fn Area.is_on(self, page: Point) -> Bool {
  @low.x >= 0.0 and @low.y >= 0.0 and @high.x <= page.x and @high.y <= page.y
}

// Their lines may cross, since that hides no words.
fn Caption.keeps_off(self, other: Caption) -> Bool {
  @area.misses(other.area)
    and @area.misses(Area.around(other.line()))
    and other.area.misses(Area.around(@line()))
}

pub spec fn covers(area: Area, point: Point) -> Bool {
  area.low.x <= point.x <= area.high.x and area.low.y <= point.y <= area.high.y
}

// Whether the shape that has these corners is wholly to the left, right, top or bottom of an area.
pub spec fn is_beside(area: Area, corners: [Point]) -> Bool {
  not corners.any(at => at.x >= area.low.x)
    or not corners.any(at => at.x <= area.high.x)
    or not corners.any(at => at.y >= area.low.y)
    or not corners.any(at => at.y <= area.high.y)
}

// No point of the page is under two captions, and no caption runs off it.
pub spec fn are_clear(captions: [Caption], page: Point) -> Bool {
  every point: Point {
    every i, caption in captions {
      if covers(caption.area, point) {
        covers(Area { low: Point {}, high: page }, point)
          and every j in 0..i { not covers(captions[j].area, point) }
      }
    }
  }
}

// No caption is struck through by another's line.
pub spec fn are_uncrossed(captions: [Caption]) -> Bool {
  every i, caption in captions {
    every j, other in captions { i == j or is_beside(caption.area, other.line()) }
  }
}

// The position in her trail of the face that a label names.
pub spec fn named_by(label: Label) -> Int {
  match label {
    :piece(number) => number - 1
    :hiding_place(find) => find.step
    :cricket(_, step) => step
  }
}

// Each piece has the number of its first face, and no other face is numbered.
pub spec fn number_the_pieces(labels: [Label], tiles: [Tile]) -> Bool {
  every number: Int {
    labels.has(:piece(number)) == (1 <= number <= tiles.size and tiles[number - 1].starts_piece)
  }
}

// Each catch has its number in the order and the tile of its visit, and there's no other cricket.
pub spec fn mark_the_catches(labels: [Label], catches: [Catch]) -> Bool {
  every number: Int {
    every step: Int {
      labels.has(:cricket(number, step))
        == (1 <= number <= catches.size and catches[number - 1].step == step)
    }
  }
}

pub fn labels_for(tiles: [Tile], finds: [Find], catches: [Catch]) -> List<Label> {
  claim mark_the_catches(result, catches)
  claim number_the_pieces(result, tiles)
  claim every find: Find { result.has(:hiding_place(find)) == finds.has(find) }

  // Stalking crowds the strip with short pieces, so the long captions get the first choice.
  var labels = List<Label>()
  for find in finds { labels.push(:hiding_place(find)) }
  for i, caught in catches { labels.push(:cricket(i + 1, caught.step)) }
  for i, tile in tiles {
    if tile.starts_piece { labels.push(:piece(i + 1)) }
  }

  labels
}

// Each caption keeps off the drawing, and off the captions before it and their lines.
pub fn place(pins: [Pin], behind: Backdrop) -> List<Caption> {
  claim behind.is_captioned(pins, result)

  // The first captions can wall in a crowded tile, and then they all have to start smaller.
  var setbacks = 0
  loop {
    if behind.fit_all(pins, setbacks) is some(captions) { return captions }
    setbacks += 1
  }
}

spec fn Backdrop.is_captioned(self, pins: [Pin], captions: [Caption]) -> Bool {
  captions.map(caption => caption.label) == pins.map(pin => pin.label)
    and (every i, caption in captions { identical(caption.target, pins[i].target) })
    and are_clear(captions, @page)
    and are_uncrossed(captions)
    and (every caption in captions { caption.area.misses_all(@drawn) })
}

fn Backdrop.fit_all(self, pins: [Pin], setbacks: Int) -> List<Caption>? {
  claim if result is some(captions) { @is_captioned(pins, captions) }

  var captions = List<Caption>()
  for pin in pins {
    neighbors = pins.filter(other => other.label.tile() == pin.label.tile())
    captions.push(try @fit(pin, neighbors, captions, setbacks))
  }

  captions
}

// `neighbors` are the pins on the same tile.
fn Backdrop.fit(self, pin: Pin, neighbors: [Pin], earlier: [Caption], setbacks: Int) -> Caption? {
  claim if result is some(caption) {
    caption.label == pin.label
      and identical(caption.target, pin.target)
      and caption.area.is_on(@page)
      and caption.area.misses_all(@drawn)
      and every other in earlier { caption.keeps_off(other) }
  }

  (label, target) = (pin.label, pin.target)

  // In pixels to a cell. It's large enough to read, unless that would dwarf a long walk's tiles.
  var lettering = min(@scale.clamp(15.0, 32.0), 2.0 * @scale) * 0.8.powi(setbacks), rings = 9

  // A caption that has no room shrinks, since the plate can be zoomed, and looks a little further.
  for _ in 0..6 + setbacks {
    choices = @areas_around(target, label.size() * lettering, rings)

    // Most choices are ruled out by what's near, which is much quicker to go through.
    region = Area.around(choices.flat_map(area => [area.low, area.high]))
    near = @drawn.filter(area => not area.misses(region))
    for area in choices {
      if not area.is_on(@page) or not area.misses_all(near) { continue }
      caption = Caption { label, area, target }
      way = caption.line()[0] - target
      if way.length() < shortest_line * @scale { continue }

      // A line that came in over another badge would seem to be that one's.
      if neighbors.any(other => (other.target - target).unit().dot(way.unit()) > 0.8) { continue }
      if earlier.all(other => caption.keeps_off(other)) and area.misses_all(@drawn) {
        return caption
      }
    }

    lettering *= 0.8
    rings += 2
  }

  none
}

// The nearest come first, and of those, the ones straight under, over or beside it.
fn Backdrop.areas_around(self, near: Point, size: Point, rings: Int) -> List<Area> {
  half = size / 2.0
  var areas = List<Area>()
  for ring in 0..rings {
    for sixteenth in [12, 4, 8, 0, 10, 14, 6, 2, 11, 13, 5, 3, 9, 15, 7, 1] {
      way = Point.at_angle(tau * F64(sixteenth) / 16.0)
      edge = near + way * ((0.9 + 0.2 * F64(ring)) * @scale)
      wanted = edge + Point(way.x * half.x, way.y * half.y) / max(way.x.abs(), way.y.abs())
      center =
        Point(wanted.x.clamp(half.x, @page.x - half.x), wanted.y.clamp(half.y, @page.y - half.y))
      areas.push(Area { low: center - half, high: center + half })
    }
  }

  areas
}
