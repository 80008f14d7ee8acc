import ../play/helpers { finished_hunt, lead, new_hunt, stalk, wandered_hunt }
import ../play/hunt { lure, put_cricket }
import ../play/staging {
  alone_on, catch_on_her_face, face_ahead, faces_beside, feeds, start_of_42, steer_to_next_face,
}
import ../play/steering { Steering }

// These are the plate's sizes in windows of 390 by 800, 800 by 390 and 1280 by 800.
const pages = [Point(359.0, 476.0), Point(620.0, 233.0), Point(1200.0, 563.0)]

fn are_apart(a: Caption, b: Caption) -> Bool {
  (gap, sizes) = (a.area.center() - b.area.center(), a.area.size() + b.area.size())
  gap.x.abs() >= sizes.x / 2.0 or gap.y.abs() >= sizes.y / 2.0
}

fn pixels_between(caption: Caption, point: Point) -> F64 {
  (low, high) = (caption.area.low, caption.area.high)
  (Point(point.x.clamp(low.x, high.x), point.y.clamp(low.y, high.y)) - point).length()
}

test "a hiding place on the first face of a piece doesn't hide that piece's number" {
  sheet = Plate(finished_hunt(42, rests: true), Point(359.0, 520.0))
  leaf = sheet.walk.finds[3]
  both = sheet.captions.filter(caption => caption.label.tile() == leaf.step)
  expect both.map(caption => caption.label.words()) == ["Under a leaf", "{leaf.step + 1}"]
  expect are_apart(both[0], both[1])
}

test "after a whole game, each number and name is beside its tile, and large enough to read" {
  set_time_limit(120s)
  walk = finished_hunt(each(1..=42), rests: true)
  for page in pages {
    sheet = Plate(walk, page)
    var wanted = Map.of(walk.finds, find => (Text(find.shelter.title), find.step))
    for i, caught in walk.catches { wanted["Cricket {i + 1}"] = caught.step }
    for i, tile in sheet.tiles {
      if tile.starts_piece { wanted["{i + 1}"] = i }
      expect sheet.corners(tile).all(at => 0.0 < at.x < page.x and 0.0 < at.y < page.y)
    }

    expect sheet.captions.map(caption => caption.label.words()).sorted() == wanted.keys().sorted()
    for caption in sheet.captions {
      tile = sheet.tiles[wanted.get(caption.label.words()) else panic("it wasn't wanted")]
      expect pixels_between(caption, sheet.pixel(tile.outline.center()))
        < 3.0 * max(sheet.scale, 15.0)
      expect caption.area.size().y > 10.0
    }
  }
}

test "a long walk's captions all find room, even on a page that has next to none" {
  set_time_limit(120s)
  sheet = Plate(wandered_hunt(3, 900), each(pages[0], Point(359.0, 1.0), Point(1.0, 1.0)))
  expect sheet.captions.size > 150
  for i, caption in sheet.captions {
    expect sheet.captions[..i].all(earlier => are_apart(earlier, caption))
    expect caption.area.size().y > 0.5 * sheet.scale
  }
}

test "after the shortest game, on a large screen, no caption is written over a face" {
  sheet = Plate(finished_hunt(1, rests: true), Point(1200.0, 607.0))
  for tile in sheet.tiles {
    middle = sheet.pixel(tile.outline.center())
    expect sheet.captions.filter(caption => pixels_between(caption, middle) == 0.0) == []
  }
}

test "however long she walks, no caption is written over a footprint, a star or a cricket's mark" {
  set_time_limit(120s)
  var walk = wandered_hunt(each(1..=6), each(0, 60, 300))
  for _ in 0..5 { lead(edit walk) }
  _ = stalk(edit walk, each(0, 6))
  for page in pages {
    sheet = Plate(walk, page)
    prints = walk.gecko.prints.map(print => sheet.tiles[print.step].placement.move(print.at))
    badges = sheet.captions.filter(caption => caption.label is not :piece(_))
    expect badges.size == walk.finds.size + walk.catches.size
    for caption in sheet.captions {
      expect prints.all(at => pixels_between(caption, sheet.pixel(at)) > 0.18 * sheet.scale)
      expect badges.all(badge => pixels_between(caption, badge.target) > 0.44 * sheet.scale)
    }
  }
}

// The faces, counting from 1, that have this point of the page inside them.
fn faces_at(sheet: Plate, pixel: Point) -> List<Int> {
  offset = (pixel - sheet.origin) / sheet.scale
  List.filled_by(sheet.tiles.size, i => i + 1).filter(face => {
    outline = sheet.tiles[face - 1].outline
    [0, 1, 2, 3].all(side => outline.clearance(side, Point(offset.x, -offset.y)) > 0.0)
  })
}

test "on a crowded strip, lines run from 407 to face 407, and from 518 to face 518" {
  sheet = Plate(wandered_hunt(3, 300), pages[0])
  for face in [407, 518] {
    caption = sheet.captions.first_where(other => other.label.words() == "{face}")
      else panic("it isn't written")
    [from, to] = caption.line()
    expect pixels_between(caption, from) == 0.0 and faces_at(sheet, to) == [face]
  }
}

test "however long she walks, a short line joins each caption to its face, and crosses no caption" {
  set_time_limit(120s)
  var walk = wandered_hunt(each(1..=6), each(0, 60, 300))
  for _ in 0..5 { lead(edit walk) }
  _ = stalk(edit walk, each(0, 6))
  var badged = Map.of(walk.finds, find => (Text(find.shelter.title), find.step + 1))
  for i, caught in walk.catches { badged["Cricket {i + 1}"] = caught.step + 1 }
  for page in pages {
    sheet = Plate(walk, page)
    for caption in sheet.captions {
      (words, [from, to]) = (caption.label.words(), caption.line())
      face = words.to_int() else (badged.get(words) else panic("she didn't find it"))
      expect pixels_between(caption, from) == 0.0 and faces_at(sheet, to) == [face]
      expect 0.75 < (to - from).length() / sheet.scale < 4.0
      for i in 1..=20 {
        at = from.mix(to, F64(i) / 20.0)
        expect sheet.captions.all(other => pixels_between(other, at) > 0.0)
      }
    }
  }
}

fn difference(a: Color, b: Color) -> F64 {
  gap = a - b
  (gap.red * gap.red + gap.green * gap.green + gap.blue * gap.blue).sqrt()
}

test "on paper, each of the five browns is unlike every other material, and unlike the paper" {
  brown = each(Material.soil, Material.log, Material.bark, Material.branch, Material.coconut)
  expect Material.all.filter(other => difference(wash(brown), wash(other)) < 60.0) == [brown]
  expect difference(wash(brown), paper) > 100.0
}

test "after a game with all six caught, every caption is beside its own face, and can be read" {
  set_time_limit(120s)
  var walk = new_hunt(each(1..=42))
  _ = stalk(edit walk, 6)
  for _ in 0..5 { lead(edit walk) }
  for page in pages {
    sheet = Plate(walk, page)
    for i, caught in walk.catches {
      named = sheet.captions.filter(caption => caption.label.words() == "Cricket {i + 1}")
      expect named.map(caption => faces_at(sheet, caption.target)) == [[caught.step + 1]]
    }

    for caption in sheet.captions.filter(other => other.label is not :piece(_)) {
      expect pixels_between(caption, caption.target) < 4.0 * sheet.scale

      // These walks are long, so on a phone a crowded caption may have to be zoomed.
      expect caption.area.size().y > if page == pages[2] { 10.0 } else { 0.75 * sheet.scale }
    }
  }
}

test "marks and a star that share a tile all show, each with a line that passes over no other" {
  set_time_limit(120s)
  var walk = new_hunt(each(1..=13))
  (earlier_finds, count) = (each(0..5), each(1, 2, 6))
  for _ in 0..earlier_finds { lead(edit walk) }

  // The frames are short, so that she's still on the face that she finds it from.
  walk.toggle_lead()
  while walk.is_leading { walk.advance(Steering {}, 0.02) }
  step = walk.finds[earlier_finds].step
  if not walk.world.value.facet(walk.gecko.trail.faces[step]).is_cricket_ground() { return }
  catch_on_her_face(edit walk, count)
  for _ in earlier_finds + 1..5 { lead(edit walk) }
  for page in pages {
    sheet = Plate(walk, page)
    badges =
      sheet.captions.filter(caption => caption.label.has_badge() and caption.label.tile() == step)
    expect badges.size == count + 1
    for badge in badges {
      expect faces_at(sheet, badge.target) == [step + 1]
      expect sheet.radius_of(badge) > 0.35 * sheet.scale / F64(count + 1)
      for other in badges.filter(caption => caption.label != badge.label) {
        expect (other.target - badge.target).length()
          > sheet.radius_of(badge) + sheet.radius_of(other) - 1e-9
        for i in 0..20 {
          expect (badge.line()[0].mix(badge.target, F64(i) / 20.0) - other.target).length()
            > sheet.radius_of(other)
        }
      }
    }
  }
}

// She catches her first cricket on the 40th face, and comes round to that face again as the 44th.
fn catch_and_return() -> Hunt {
  var walk = alone_on(start_of_42())
  while walk.gecko.trail.faces.size < 39 { walk.advance(Steering { pace: 0.35, turn: 1.0 }, 0.002) }
  put_cricket(edit walk, 0, face_ahead(walk), feeds)
  steer_to_next_face(edit walk)
  face = walk.gecko.trail.here()
  while walk.gecko.trail.faces.size < 44 {
    beside = faces_beside(walk, face)[0]
    lure(edit walk, if walk.gecko.trail.here() == face { beside } else { face })
  }

  expect walk.gecko.trail.faces[39] == face and walk.gecko.trail.faces[43] == face
  walk
}

test "a catch is marked on the tile of that very visit, and not on a later one to the same face" {
  sheet = Plate(catch_and_return(), each(pages))
  marks = sheet.captions.filter(caption => caption.label.has_badge())
  expect marks.map(mark => (mark.label.words(), faces_at(sheet, mark.line()[1])))
    == [("Cricket 1", [40])]
}
