import test_tabs { BrowserTab, TestColor, css, wait }
import ./helpers {
  lead_to_finds, side_by_side, start_walking, still_screen, toggle_lead_in_both, wait_both,
}
import ./picture/camera { Camera }
import ./picture/insect { Figure }
import ./play/hunt { Hunt }
import ./play/steering { Steering }

with test_tabs

fn resting_after(seed: Int, finds: Int) -> BrowserTab {
  tab = start_walking(seed)
  lead_to_finds(tab, finds)
  tab.resize(1280, 800)
  wait(1s)
  tab
}

fn color_at(tab: BrowserTab, at: Point) -> TestColor { tab.color_at(css(".scene"), at.x, at.y) }

fn is_brown(seen: TestColor) -> Bool { seen.r > seen.g > seen.b }

test "in the hollow log, there's wood all the way round its far end" {
  set_time_limit(120s)
  tab = resting_after(42, 1)
  far_end = Point(770.0, 300.0)
  for radius in [125.0, 200.0, 280.0] {
    ring = List.filled_by(25, i => color_at(tab, far_end + Point.at_angle(F64(i) / 4.0) * radius))

    // She, her footprints and the stars are pale. Soil, moss, the room and the glass aren't.
    expect ring.count(is_brown) >= 18
    expect ring.filter(seen => not is_brown(seen) and seen.b < 95) == []
  }
}

test "behind the bark, there's bark under her, and misted glass from side to side over her" {
  set_time_limit(120s)
  tab = resting_after(42, 3)
  for x in 100..=1000 by 100 {
    over = color_at(tab, Point(F64(x), 120.0))
    expect over.b > over.g > 95
  }

  for x in [200.0, 450.0, 850.0, 1100.0] { expect is_brown(color_at(tab, Point(x, 550.0))) }
}

test "where the bark leaves no room behind her, she's seen through the misted glass" {
  set_time_limit(120s)
  tab = resting_after(21, 2)

  // Bare bark has under 60 of blue.
  for x in [400.0, 500.0, 800.0, 900.0] {
    for y in [200.0, 400.0, 600.0] { expect color_at(tab, Point(x, y)).b > 75 }
  }
}

// The view holds still, and the crickets have had eight seconds to potter.
fn whole_tank(size: Point) -> (BrowserTab, Hunt) {
  var (tab, walk) = side_by_side(still_screen(size.x.to_int_clamped(), size.y.to_int_clamped()))
  wait_both(edit walk, 32)
  (tab, walk)
}

// Whether its shell's very color is where this cricket should be.
fn is_painted(tab: BrowserTab, walk: Hunt, i: Int, size: Point) -> Bool {
  sight = Camera(walk.gecko).lens(size)
  figure = Figure(walk.loose[i], sight)
  middle = sight.project(figure.position + figure.frame.up * (0.17 * figure.size))
  List.filled_by(81, k => middle + Point(F64(k % 9 - 4), F64(k / 9 - 4))).any(at => {
    seen = color_at(tab, at)
    (Int(seen.r) - 43).abs() + (Int(seen.g) - 26).abs() + (Int(seen.b) - 16).abs() < 12
  })
}

test "crickets in the open are painted where they stand in the whole tank, on a phone too" {
  set_time_limit(120s)
  size = each(Point(1280.0, 800.0), Point(390.0, 800.0))
  (tab, walk) = whole_tank(size)

  // The rock's is behind a pane, which tints it.
  for i in [0, 2, 3, 4, 5] { expect is_painted(tab, walk, i, size) }
}

test "a cricket that's halfway through a bolt is on the same spot after the help or the strip" {
  set_time_limit(240s)
  size = Point(800.0, 520.0)
  var (tab, walk) = whole_tank(size)
  on_bark = 4
  while walk.loose[on_bark].mood() != :running {
    if not walk.is_leading { toggle_lead_in_both(tab, edit walk) }
    wait_both(edit walk, 1)
  }

  expect is_painted(tab, walk, on_bark, size)
  (away, back) = each(("Help", "Back to the tank"), ("Unfold", "Keep walking"))
  tab.click(away)
  wait(10s)
  expect is_painted(tab, walk, on_bark, size)
  tab.click(back)
  wait(250ms)
  expect not is_painted(tab, walk, on_bark, size)
  walk.advance(Steering {}, 0.25)
  expect is_painted(tab, walk, on_bark, size)
}
