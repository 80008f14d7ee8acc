import test_tabs { BoundingBox, BrowserTab, becomes_true, css, wait }
import ./helpers {
  Device, figures, hold_key, lead_both, lead_to_finds, listed, open_tank, press_keys,
  side_by_side_on_a_phone, start_walking, still_screen, touch_screen, unfold,
}
import ./picture/brush { Lettering, Pen }
import ./picture/captions { Area, Caption }
import ./play/helpers as hunts
import ./play/hunt { Hunt }
import ./play/steering { Steering }

with test_tabs

// The plate that the page should show of this walk, fitted to the strip's box.
fn plate_in(tab: BrowserTab, walk: Hunt) -> Plate {
  box = tab.bounding_box(css("#strip"))
  expect figures(tab)[0] == walk.gecko.trail.faces.size
  Plate(walk, Point(box.width.round(), box.height.round()))
}

// Lets her lead to the end. The plate is of the same walk, taken again without the page.
fn led_game(seed: Int, device: Device = Device {}) -> (BrowserTab, Plate) {
  tab = start_walking(seed, device: device)
  lead_to_finds(tab, 5)
  wait(7s)
  (tab, plate_in(tab, hunts.finished_hunt(seed, rests: true)))
}

// Those that lie on any of these areas of the picture.
fn buttons_over(tab: BrowserTab, areas: [Area]) -> List<BoundingBox> {
  picture = tab.bounding_box(css("#strip"))
  boxes = areas.map(area => BoundingBox {
    x: picture.x + area.low.x,
    y: picture.y + area.low.y,
    width: area.size().x,
    height: area.size().y,
  })

  buttons = tab.bounding_boxes(css(".plate button"))
  expect buttons.size == 3
  buttons.filter(button => boxes.any(box => button.overlaps(box)))
}

fn save_the_picture(tab: BrowserTab) {
  earlier = tab.downloads().size
  tab.click("Save the picture")
  expect becomes_true(10s, () => tab.downloads().size == earlier + 1)
}

test "a walk that's unfolded can be taken up again, and the strip then grows" {
  set_time_limit(120s)
  tab = start_walking(1)
  unfold(tab)
  expect tab.is_visible("Her walk so far") and tab.is_focused("Keep walking")
  expect figures(tab) == [1, 0, 0, 0] and listed(tab) == ["1 soil"]

  tab.click("Keep walking")
  tab.press("down")
  hold_key(tab, "up", 8s)
  unfold(tab)

  // She starts four rows from the glass, and turning about takes her one face to the side. The soil
  // there is one cell deep, in a tank that's 15 high.
  expect listed(tab) == ["1–5 soil", "6–19 glass", "20–22 lid"]

  // She has gone about 20.4 cells, and leaves a print every 0.32.
  expect figures(tab) == [22, 3, 63, 0]
}

test "the picture has a footprint wherever she left one, and each tile has its material's color" {
  set_time_limit(120s)
  tab = start_walking(1)
  tab.press("l")
  wait(10s)
  unfold(tab)

  // The same walk is taken again here, without the page.
  var walk = hunts.new_hunt(1)
  hunts.lead(edit walk)
  for _ in 0..8 { walk.advance(Steering {}, 0.25) }
  expected = plate_in(tab, walk)
  prints = walk.gecko.prints.map(print => expected.tiles[print.step].placement.move(print.at))
  star = expected.tiles[walk.finds[0].step].outline.center()
  for print in prints.filter(at => (at - star).length() > 0.5) {
    at = expected.pixel(print)
    expect tab.color_at(css("#strip"), at.x, at.y).r < 90
  }

  for i, face in walk.gecko.trail.faces {
    seen = color_of_tile(tab, expected, i) else continue
    match walk.world.plan.material_of(face) {
      :soil => expect seen == "rgb(158, 126, 98)"
      :log => expect seen == "rgb(234, 164, 52)"
      else => panic("this walk has only soil and the log")
    }
  }
}

// It's none if footprints, a star or a caption's line leave no bare spot to look at.
fn color_of_tile(tab: BrowserTab, expected: Plate, position: Int) -> Text? {
  (walk, outline) = (expected.walk, expected.tiles[position].outline)
  prints = walk.gecko.prints.map(print => expected.tiles[print.step].placement.move(print.at))
  stars = walk.finds.map(find => expected.tiles[find.step].outline.center())
  lines = expected.captions.flat_map(
    caption => List.filled_by(41, i => caption.line()[0].mix(caption.target, F64(i) / 40.0))
  )
  inside = outline.corners.map(end => end.mix(outline.center(), 0.4)) + [outline.center()]
  bare = try inside.first_where(
    at => stars.all(star => (at - star).length() > 0.5)
      and prints.all(print => (print - at).length() > 0.22)
      and lines.all(pixel => (pixel - expected.pixel(at)).length() > 3.0)
      and [0, 1, 2, 3].all(side => outline.clearance(side, at) > 0.05)
  )
  seen = tab.color_at(css("#strip"), expected.pixel(bare).x, expected.pixel(bare).y)
  "rgb({seen.r}, {seen.g}, {seen.b})"
}

// The share of a caption's width that lies between its first ink and its last.
fn inked_share(tab: BrowserTab, area: Area) -> F64 {
  columns = List.filled_by(40, i => area.low.x + area.size().x * (F64(i) + 0.5) / 40.0)
  first = columns.first_where(x => has_ink(tab, area, x)) else return 0.0
  last = columns.last_where(x => has_ink(tab, area, x)) else return 0.0
  (last - first) / area.size().x
}

fn has_ink(tab: BrowserTab, area: Area, x: F64) -> Bool {
  [0.35, 0.5, 0.65].any(
    down => tab.color_at(css("#strip"), x, area.low.y + area.size().y * down).r < 110
  )
}

test "each entry of the list has its tiles' color, and no other material's" {
  set_time_limit(240s)
  (tab, expected) = led_game(42, device: Device { width: 1280, height: 800 })
  var colors = Map<Text, Text>()
  for i, stretch in stretches.along(expected.walk.world.value, expected.walk.gecko.trail) {
    style = tab.attribute(css(".stretches li:nth-child({i + 1})"), "style") else panic("no color")
    seen = List
      .filled_by(stretch.last - stretch.first + 1, k => stretch.first - 1 + k)
      .filter_map(position => color_of_tile(tab, expected, position))
    expect Set.of(seen.map(tint => "background-color: {tint};")) == Set.of([style])
    colors[listed(tab)[i]] = style
  }

  browns = ["1–7 soil", "8–21 log", "50–67 bark", "96–103 coconut"]
  expect Set.of(browns.filter_map(entry => colors.get(entry))).size == 4
}

// Whether there's blue ink all the way from a caption to the middle of a face, or to its star.
fn is_joined(tab: BrowserTab, expected: Plate, caption: Caption, face: Int) -> Bool {
  to = expected.pixel(expected.tiles[face - 1].outline.center())
  (low, high) = (caption.area.low, caption.area.high)
  from = Point(to.x.clamp(low.x, high.x), to.y.clamp(low.y, high.y))
  cell = expected.pixel(Point { x: 1.0 }).x - expected.pixel(Point {}).x
  List
    .filled_by(21, i => from.mix(to, F64(i) / 20.0))
    .filter(at => caption.label is :piece(_) or (at - to).length() > 0.5 * cell)
    .map(at => tab.color_at(css("#strip"), at.x, at.y))
    .all(seen => seen.r < 60 and seen.b > 120)
}

test "on a phone, the captions between two rows are joined to their own faces" {
  set_time_limit(240s)
  (tab, expected) = led_game(42, device: Device { width: 390, height: 800 })
  expect figures(tab)[0] == 103
  for (words, face) in [("78", 78), ("In the coconut", 103), ("In the hollow log", 15)] {
    caption = expected.captions.first_where(other => other.label.words() == words)
      else panic("it isn't written")
    expect is_joined(tab, expected, caption, face)
  }
}

test "on any screen, a line is painted from every caption to the face that it names" {
  set_time_limit(240s)
  (seed, width, height) = each((2, 390, 800), (74, 800, 390), (3, 1280, 800))
  (tab, expected) = led_game(seed, device: Device { width, height })
  for caption in expected.captions {
    expect is_joined(tab, expected, caption, caption.label.tile() + 1)
  }
}

test "on a phone, each piece's number and each hiding place's name is painted, and can be seen" {
  set_time_limit(240s)
  (tab, expected) = led_game(each(42, 2), device: Device { width: 390, height: 800 })
  expect expected.captions.size >= 10
  expect buttons_over(tab, expected.captions.map(caption => caption.area)) == []
  for caption in expected.captions {
    share = inked_share(tab, caption.area)
    match caption.label.words().size {
      1 => expect 0.05 < share < 0.5
      2 | 3 => expect 0.35 < share < 0.8
      else => expect 0.7 < share
    }
  }
}

// It paints nothing, and the test reads its calls.
type FakeLettering {}

FakeLettering is Lettering {
  fn write(self, _pen: Pen, _words: Str, _at: Point, _width: F64) {}
}

test "the words on the picture are the five names and each piece's number, and no others"
    with Lettering = FakeLettering {} {
  set_time_limit(240s)
  (_, expected) = led_game(42, device: Device { width: 390, height: 800 })
  var faces = Map<Text, Int>()
  for call in Lettering.write.calls {
    at = call.args.at
    caption = expected.captions.first_where(
      other => other.area.low.x < at.x < other.area.high.x
        and other.area.low.y < at.y < other.area.high.y
    ) else panic("words were painted outside the captions")
    faces[call.args.words] = caption.label.tile() + 1
  }

  expect faces.map((words, face) => "{words} at {face}").sorted() == [
    "1 at 1",
    "28 at 28",
    "43 at 43",
    "55 at 55",
    "71 at 71",
    "78 at 78",
    "98 at 98",
    "Behind the bark at 58",
    "In the coconut at 103",
    "In the hollow log at 15",
    "Under a leaf at 70",
    "Under the ledge at 35",
  ]
}

test "finding all five unfolds the strip, and the strip can be saved" {
  set_time_limit(240s)
  (tab, _) = led_game(1)
  expect tab.is_visible("Every hiding place, found") and tab.is_visible("Keep walking")
  expect listed(tab).last()?.contains("–{figures(tab)[0]} ") == true
  save_the_picture(tab)
  expect tab.downloads()[0].name == "gecko-walk-1.png"
    and tab.downloads()[0].body[1..4] == "PNG".bytes

  tab.click("Another terrarium")
  tab.click("Wake her up")
  expect tab.texts(css(".checklist h2")) == ["0 of 5 hiding places"]
  unfold(tab)
  expect figures(tab) == [1, 0, 0, 0]

  // Neither the last walk's picture nor an unfinished one counts as having saved this walk.
  save_the_picture(tab)
  tab.click("Another terrarium")
  expect tab.is_visible("Stay")
}

test "after the fifth find she can keep walking, but can't lead" {
  set_time_limit(240s)
  (tab, _) = led_game(42)
  expect tab.texts(css(".ending h1")) == ["Every hiding place, found"]
  expect figures(tab)[0] == 103 and listed(tab)[0] == "1–7 soil"
  expect tab.texts(css(".ending dl div"))[3] == "Crickets 0"
  tab.click("Keep walking")
  expect tab.is_disabled("Let her lead")
  tab.press("l")
  wait(3s)
  unfold(tab)
  expect figures(tab)[0] == 103

  tab.click("Keep walking")
  hold_key(tab, "up", 2s)
  unfold(tab)
  expect figures(tab)[0] > 103 and tab.is_visible("Every hiding place, found")
}

test "a picture that's saved after the fifth find spares the question, until she walks on" {
  set_time_limit(240s)
  (tab, _) = led_game(42)
  save_the_picture(tab)
  tab.click("Keep walking")

  // The first of these leaves her on the same face, and the second takes her to the next.
  walks_on = each(false, true)
  for key in (if walks_on { "up right" } else { "up" }).words() {
    hold_key(tab, key, 250ms)
    wait(1s)
  }

  unfold(tab)
  (earlier, stretches_before) = (figures(tab), listed(tab))
  expect earlier[0] == if walks_on { 104 } else { 103 }
  tab.click("Another terrarium")
  expect tab.is_visible("Stay") == walks_on and tab.is_visible("Wake her up") != walks_on
  if not walks_on { return }
  tab.click("Stay")
  expect figures(tab) == earlier and listed(tab) == stretches_before
}

test "leaving an unfinished walk asks first" {
  set_time_limit(120s)
  tab = start_walking(1)
  unfold(tab)
  tab.click("Another terrarium")
  tab.click("Stay")
  expect tab.address() == "/?tank=1" and tab.is_visible("Her walk so far")
  tab.click("Another terrarium")
  tab.click("Leave")
  expect tab.address() != "/?tank=1" and tab.is_visible("Wake her up")
}

test "with less motion, a second terrarium can be finished after a first walk was unfolded" {
  set_time_limit(240s)
  tab = open_tank(42, device: still_screen(390, 800))
  for _ in 0..2 {
    tab.click("Wake her up")
    lead_to_finds(tab, 5)
    expect tab.is_visible("Every hiding place, found")
    tab.click("Another terrarium")
    tab.click("Leave")
  }
}

test "leaving a finished strip that hasn't been saved asks first" {
  set_time_limit(240s)
  (tab, _) = led_game(1)
  tab.click("Another terrarium")
  expect tab.address() == "/?tank=1"
  tab.click("Stay")
  expect tab.is_visible("Every hiding place, found")
}

fn reason_to_stay(tab: BrowserTab) -> List<Text> {
  tab.click("Another terrarium")
  said = tab.texts(css("dialog p"))
  tab.click("Stay")
  said
}

test "the question on leaving says what would be lost" {
  set_time_limit(240s)
  tab = start_walking(42)
  unfold(tab)
  expect reason_to_stay(tab) == ["She hasn't found every hiding place, and this walk will be lost."]

  tab.click("Keep walking")
  lead_to_finds(tab, 5)
  wait(7s)
  expect reason_to_stay(tab) == ["You haven't saved the picture, and this walk will be lost."]

  save_the_picture(tab)
  tab.click("Keep walking")
  hold_key(tab, "up", 2s)
  unfold(tab)
  expect reason_to_stay(tab)
    == ["She has done more since you saved the picture, and this walk will be lost."]
}

test "a reload asks first, once there's a walk to lose" {
  set_time_limit(120s)
  tab = open_tank(1)
  tab.reload()
  expect tab.browser_messages().is_empty()
  tab.click("Wake her up")
  tab.key_down("up")
  wait(1s)
  if each(false, true) { tab.click("Unfold") }
  tab.reload()
  expect tab.browser_messages() == ["Leave site?"]
}

test "on a phone that's held sideways, the zoom buttons don't hide the end of a game's strip" {
  set_time_limit(240s)
  (tab, expected) = led_game(5, device: touch_screen(568, 320))
  middles = expected.tiles.map(tile => expected.pixel(tile.outline.center()))
  expect buttons_over(tab, middles.map(at => Area { low: at, high: at + Point(1.0, 1.0) })) == []
}

test "on any screen, the whole picture is in its frame, and no button lies on it" {
  set_time_limit(120s)
  tab = start_walking(1, device: touch_screen(390, 800))
  unfold(tab)
  for width in [320, 390, 568, 844, 1280] {
    for height in [390, 510, 800] {
      tab.resize(width, height)
      wait(1s)
      (box, frame) = (tab.bounding_box(css("#strip")), tab.bounding_box(css(".plate")))
      expect frame.x <= box.x and box.x + box.width <= frame.x + frame.width
      expect frame.y <= box.y and box.y + box.height <= frame.y + frame.height
      expect tab.bounding_boxes(css(".ending button")).filter(button => button.overlaps(box)) == []
    }
  }
}

test "the wheel zooms the strip, unless the screen has to scroll, and then it scrolls that" {
  set_time_limit(120s)
  tab = start_walking(1)
  unfold(tab)
  for (width, height, must_scroll) in [(341, 162, true), (568, 320, false)] {
    tab.resize(width, height)
    wait(1s)
    tab.hover(css("#strip"))
    (heading, picture) = (tab.bounding_box(css(".ending h1")), tab.bounding_box(css("#strip")))
    tab.scroll_by(css("#strip"), 0.0, -40.0)
    wait(1s)
    expect (tab.bounding_box(css(".ending h1")).y > heading.y) == must_scroll
    expect (tab.bounding_box(css("#strip")).width > picture.width) != must_scroll
  }
}

// Presses the very keys that the patient player does, until so many are caught, and lets go.
fn stalk_both(tab: BrowserTab, edit walk: Hunt, total: Int) {
  press_keys(tab, hunts.stalk(edit walk, total) + [[]])
  walk.advance(Steering {}, 0.25)
  expect tab.is_visible("Caught a cricket")
  expect tab.texts(css(".checklist p")) == ["{total} of 6 crickets"]
}

test "with all six caught, the fifth find ends the game, and each catch is marked and captioned" {
  set_time_limit(10m)
  var (tab, walk) = side_by_side_on_a_phone()
  for _ in 0..4 { lead_both(tab, edit walk) }
  stalk_both(tab, edit walk, 6)
  expect tab.texts(css(".checklist h2")) == ["4 of 5 hiding places"]
  lead_both(tab, edit walk)
  expect tab.texts(css(".ending h1")) == ["Every hiding place, and every cricket"]
  expect figures(tab)[3] == 6 and not tab.is_visible("Keep walking")

  expected = plate_in(tab, walk)
  badged = expected.captions.filter(caption => caption.label.has_badge())
  expect badged.size == 11
  for caption in badged {
    expect is_joined(tab, expected, caption, caption.label.tile() + 1)
    expect inked_share(tab, caption.area) > 0.6

    // A mark is green, below its cricket, and a star's disc is red.
    at = caption.target + Point(0.2, 0.7) * expected.radius_of(caption)
    seen = tab.color_at(css("#strip"), at.x, at.y)
    expect (seen.r, seen.g) == if caption.label is :cricket(_, _) { (31, 81) } else { (180, 68) }
  }

  // This is the longest heading, and the smallest windows that have to fit it.
  for (width, height) in [(568, 320), (320, 568)] {
    tab.resize(width, height)
    (top, bottom) = (tab.bounding_box(css(".ending header")), tab.bounding_box(css("footer")))
    expect top.y >= 0.0 and bottom.y + bottom.height <= F64(height)
    expect not tab.overflows_horizontally(css(".ending"))
  }
}

test "with all five found, Stay keeps her catches, and the sixth catch ends the game" {
  set_time_limit(10m)
  var (tab, walk) = side_by_side_on_a_phone()
  for _ in 0..5 { lead_both(tab, edit walk) }
  save_the_picture(tab)
  tab.click("Keep walking")
  stalk_both(tab, edit walk, 1)
  tab.click("Unfold")
  tab.click("Another terrarium")
  tab.click("Stay")
  expect tab.is_visible("Every hiding place, found") and figures(tab)[3] == 1
  tab.click("Keep walking")
  stalk_both(tab, edit walk, 5)
  press_keys(tab, hunts.stalk(edit walk, 6))
  expect tab.texts(css(".ending h1")) == ["Every hiding place, and every cricket"]
  expect figures(tab)[3] == 6 and not tab.is_visible("Keep walking")
}
