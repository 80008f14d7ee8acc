// What's written beside the strip, and where. It's worked out without a pen, so it can be proved.
import math { tau }
import ../geometry/plane { Point }
import ../play/hunt { Find }
import ../strip/strip { Tile }

// A piece is marked with the number of its first face, counting from 1.
pub type Label = piece(number: Int) | hiding_place(Find)

// In pixels, with y pointing down.
pub data Area { low: Point, high: Point }

pub data Caption { label: Label, area: Area }

// Where the middle of each tile is on a page, which has `scale` pixels to a cell.
pub data Backdrop { centers: List<Point>, page: Point, scale: F64 }

pub fn Label.words(self) -> Text {
  match self {
    :piece(number) => "{number}"
    :hiding_place(find) => find.shelter.title
  }
}

// The position of the tile that it goes beside.
pub fn Label.tile(self) -> Int {
  match self {
    :piece(number) => number - 1
    :hiding_place(find) => find.step
  }
}

// In cells. Words in a wider font than this allows for are squeezed to fit.
fn Label.size(self) -> Point {
  (letter_width, height) = if self is :piece(_) { (0.31, 0.72) } else { (0.3, 0.88) }
  Point(letter_width * F64(@words().size) + height / 2.0, height)
}

pub fn Area.center(self) -> Point { @low.mix(@high, 0.5) }
pub fn Area.size(self) -> Point { @high - @low }

fn Area.misses(self, other: Area) -> Bool {
  @high.x < other.low.x or other.high.x < @low.x or @high.y < other.low.y or other.high.y < @low.y
}

fn Area.is_on(self, page: Point) -> Bool {
  @low.x >= 0.0 and @low.y >= 0.0 and @high.x <= page.x and @high.y <= page.y
}

pub spec fn covers(area: Area, point: Point) -> Bool {
  area.low.x <= point.x <= area.high.x and area.low.y <= point.y <= area.high.y
}

// Whether the shape that has these corners is wholly to the left, right, top or bottom of an area.
pub spec fn is_beside(area: Area, corners: [Point]) -> Bool {
  not corners.any(at => at.x >= area.low.x)
    or not corners.any(at => at.x <= area.high.x)
    or not corners.any(at => at.y >= area.low.y)
    or not corners.any(at => at.y <= area.high.y)
}

// No point of the page is under two captions, and no caption runs off it.
pub spec fn are_clear(captions: [Caption], page: Point) -> Bool {
  every point: Point {
    every i, caption in captions {
      if covers(caption.area, point) {
        covers(Area { low: Point {}, high: page }, point)
          and every j in 0..i { not covers(captions[j].area, point) }
      }
    }
  }
}

// Each piece has the number of its first face, and no other face is numbered.
pub spec fn number_the_pieces(labels: [Label], tiles: [Tile]) -> Bool {
  every number: Int {
    labels.has(:piece(number)) == (1 <= number <= tiles.size and tiles[number - 1].starts_piece)
  }
}

pub fn labels_for(tiles: [Tile], finds: [Find]) -> List<Label> {
  claim number_the_pieces(result, tiles)
  claim every find in finds { result.has(:hiding_place(find)) }

  var labels = List<Label>()
  for i, tile in tiles {
    if tile.starts_piece { labels.push(:piece(i + 1)) }
  }

  for find in finds { labels.push(:hiding_place(find)) }
  labels
}

// The letters start out large enough to read. If a long walk leaves no room for that, they all
// shrink, since the plate can be zoomed. That ends, because tiny captions fit between any tiles.
pub fn place(labels: [Label], behind: Backdrop) -> List<Caption> {
  claim result.map(caption => caption.label) == labels
  claim are_clear(result, behind.page)

  var lettering = behind.scale.clamp(15.0, 32.0)
  loop {
    if try_to_place(labels, behind, lettering) is some(captions) { return captions }
    lettering *= 0.8
  }
}

// `lettering` is in pixels to a cell.
fn try_to_place(labels: [Label], behind: Backdrop, lettering: F64) -> List<Caption>? {
  claim if result is some(captions) { captions.map(caption => caption.label) == labels }
  claim if result is some(captions) { are_clear(captions, behind.page) }

  var captions = List<Caption>()
  for label in labels {
    area = try behind.free_area(label.tile(), label.size() * lettering, captions)
    captions.push(Caption { label, area })
  }

  captions
}

// The nearest area that no caption has taken, among those that are least in the way.
fn Backdrop.free_area(self, tile: Int, size: Point, taken: [Caption]) -> Area? {
  claim if result is some(area) {
    area.is_on(@page) and every caption in taken { area.misses(caption.area) }
  }

  @areas_around(@centers[tile], size)
    .filter(area => area.is_on(@page) and taken.all(caption => area.misses(caption.area)))
    .min_by(area => @tiles_under(area))
}

fn Backdrop.areas_around(self, near: Point, size: Point) -> List<Area> {
  (reach, half) = (@reach(size), size / 2.0)
  shifts = [1.1, 1.6].flat_map(
    far => [6, 2, 4, 0, 5, 7, 3, 1].map(eighth => Point.at_angle(tau * F64(eighth) / 8.0) * far)
  )
  shifts.map(shift => {
    center = Point(
      (near.x + shift.x * reach.x).clamp(half.x, @page.x - half.x),
      (near.y + shift.y * reach.y).clamp(half.y, @page.y - half.y),
    )
    Area { low: center - half, high: center + half }
  })
}

// How near the middle of a caption has to be to the middle of a tile, to lie on it.
fn Backdrop.reach(self, size: Point) -> Point { size / 2.0 + Point(0.75, 0.75) * @scale }

fn Backdrop.tiles_under(self, area: Area) -> Int {
  (middle, reach) = (area.center(), @reach(area.size()))
  @centers.count(at => (at.x - middle.x).abs() < reach.x and (at.y - middle.y).abs() < reach.y)
}
