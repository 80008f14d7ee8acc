import test_tabs { BoundingBox, BrowserTab, becomes_true, css, open_blank_tab, wait }
import ./play/helpers as hunts
import ./play/hunt { Hunt }
import ./play/steering { Control, Steering }

// A small window keeps the tests quick.
pub data Device {
  width: Int = 800,
  height: Int = 520,
  has_touch_screen: Bool = false,
  asks_for_less_motion: Bool = false,
}

// It gets larger buttons.
pub fn touch_screen(width: Int, height: Int) -> Device {
  Device { width, height, has_touch_screen: true }
}

// She starts in the whole-tank view, which holds still, and the strip comes at once.
pub fn still_screen(width: Int, height: Int) -> Device {
  Device { width, height, asks_for_less_motion: true }
}

// Every tab is opened here. Few frames keep the tests quick, too.
pub fn open_page(address: Str, device: Device = Device {}) -> BrowserTab {
  tab = open_blank_tab()
  if device.has_touch_screen { tab.add_touch_screen() }
  if device.asks_for_less_motion { tab.set_reduced_motion(true) }
  tab.resize(device.width, device.height)
  tab.set_frame_rate(4)
  tab.visit(address)
  tab
}

pub fn open_tank(seed: Int, device: Device = Device {}) -> BrowserTab {
  open_page("/?tank={seed}", device: device)
}

pub fn start_walking(seed: Int, device: Device = Device {}) -> BrowserTab {
  tab = open_tank(seed, device: device)
  tab.click("Wake her up")
  tab
}

// It's her first find in tanks 1 and 42, and its notice is still showing.
pub fn lead_to_the_log(tab: BrowserTab) {
  tab.click("Let her lead")
  expect becomes_true(20s, () => tab.is_visible("Found: In the hollow log"))
}

// She rests for two seconds at each.
pub fn lead_to_finds(tab: BrowserTab, count: Int) {
  for found in 0..count {
    expect tab.texts(css(".checklist h2")) == ["{found} of 5 hiding places"]
    tab.press("l")

    // The checklist goes at the fifth.
    expect becomes_true(40s, () => tab.count(css(".found")) == (found + 1) % 5)
    wait(2s)
  }
}

pub fn hold_key(tab: BrowserTab, key: Str, time: Duration) {
  tab.key_down(key)
  wait(time)
  tab.key_up(key)
}

pub fn whereabouts(tab: BrowserTab) -> Text { tab.texts(css(".whereabouts"))[0] }

pub fn unfold(tab: BrowserTab) {
  tab.click("Unfold")
  wait(7s)
}

// The faces walked, how many were upside down, the footprints and the crickets.
pub fn figures(tab: BrowserTab) -> List<Int> {
  tab.texts(css(".ending dd")).filter_map(text => text.to_int())
}

pub fn listed(tab: BrowserTab) -> List<Text> { tab.texts(css(".stretches li")) }

// The page and a game without it go on side by side, in tank 42.
pub fn side_by_side(device: Device) -> (BrowserTab, Hunt) {
  tab = open_tank(42, device: device)
  wait(1s)
  tab.click("Wake her up")
  (tab, hunts.new_hunt(42))
}

// The same on a phone, where the strip comes at once and she's seen from behind.
pub fn side_by_side_on_a_phone() -> (BrowserTab, Hunt) {
  (tab, walk) = side_by_side(still_screen(390, 800))
  tab.press("v")
  (tab, walk)
}

pub fn wait_both(edit walk: Hunt, frames: Int) {
  wait(250ms * frames)
  for _ in 0..frames { walk.advance(Steering {}, 0.25) }
}

pub fn toggle_lead_in_both(tab: BrowserTab, edit walk: Hunt) {
  tab.press("l")
  walk.toggle_lead()
}

pub fn lead_both(tab: BrowserTab, edit walk: Hunt) {
  toggle_lead_in_both(tab, edit walk)
  var frames = 0
  while walk.is_leading {
    walk.advance(Steering {}, 0.25)
    frames += 1
  }

  wait(250ms * frames)
}

pub fn press_keys(tab: BrowserTab, frames: [List<Control>]) {
  var down = List<Control>(), unwaited = 0
  for i, held in frames {
    for (control, key) in [
      (Control.ahead, "up"),
      (Control.left, "left"),
      (Control.right, "right"),
    ] {
      if held.has(control) and not down.has(control) { tab.key_down(key) }
      if down.has(control) and not held.has(control) { tab.key_up(key) }
    }

    // One long wait is much quicker than many short ones.
    down = held
    unwaited += 1
    if frames.get(i + 1) == held { continue }
    wait(250ms * unwaited)
    unwaited = 0
  }
}

pub fn is_inside(inner: BoundingBox, outer: BoundingBox) -> Bool {
  outer.x <= inner.x <= outer.x + outer.width - inner.width
    and outer.y <= inner.y <= outer.y + outer.height - inner.height
}

pub fn expect_apart_in_window(boxes: [BoundingBox], width: Int, height: Int) {
  for i, box in boxes {
    expect is_inside(box, BoundingBox { x: 0.0, y: 0.0, width: F64(width), height: F64(height) })
    expect boxes[..i].filter(other => other.overlaps(box)) == []
  }
}
