import test_tabs { BrowserTab, TestColor, becomes_true, css, wait }
import ./helpers { open_tank }

with test_tabs

fn resting_after(seed: Int, finds: Int) -> BrowserTab {
  tab = open_tank(address: "/?tank={seed}")
  tab.click("Wake her up")
  for found in 1..=finds {
    tab.press("l")
    expect becomes_true(40s, () => tab.count(css(".found")) == found)
    wait(2s)
  }

  tab.resize(1280, 800)
  wait(1s)
  tab
}

fn color_at(tab: BrowserTab, at: Point) -> TestColor { tab.color_at(css(".scene"), at.x, at.y) }

fn is_brown(seen: TestColor) -> Bool { seen.r > seen.g > seen.b }

test "in the hollow log, there's wood all the way round its far end" {
  set_time_limit(120s)
  tab = resting_after(42, 1)
  far_end = Point(770.0, 300.0)
  for radius in [125.0, 200.0, 280.0] {
    ring = List.filled_by(25, i => color_at(tab, far_end + Point.at_angle(F64(i) / 4.0) * radius))

    // She, her footprints and the stars are pale. Soil, moss, the room and the glass aren't.
    expect ring.count(is_brown) >= 18
    expect ring.filter(seen => not is_brown(seen) and seen.b < 95) == []
  }
}

test "behind the bark, there's bark under her, and misted glass from side to side over her" {
  set_time_limit(120s)
  tab = resting_after(42, 3)
  for x in 100..=1000 by 100 {
    over = color_at(tab, Point(F64(x), 120.0))
    expect over.b > over.g > 95
  }

  for x in [200.0, 450.0, 850.0, 1100.0] { expect is_brown(color_at(tab, Point(x, 550.0))) }
}

test "where the bark leaves no room behind her, she's seen through the misted glass" {
  set_time_limit(120s)
  tab = resting_after(21, 2)

  // Bare bark has under 60 of blue.
  for x in [400.0, 500.0, 800.0, 900.0] {
    for y in [200.0, 400.0, 600.0] { expect color_at(tab, Point(x, y)).b > 75 }
  }
}
