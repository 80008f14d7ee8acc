import test_tabs { BoundingBox, BrowserTab, becomes_true, css, wait }
import ./helpers { figures, hold_key, listed, start_walking, touch_screen, unfold, whereabouts }

with test_tabs

const on_soil = "Right way up on the soil"
const on_glass = "Sideways on the glass"

// Three seconds of walking from here takes her up the front glass.
fn facing_the_glass() -> BrowserTab {
  tab = start_walking(1)
  tab.press("s")
  wait(2s)
  tab
}

test "holding the pointer ahead of her walks her on, and letting go stops her" {
  set_time_limit(120s)
  tab = facing_the_glass()
  tab.point_at(css(".scene"), 400.0, 220.0)
  wait(3s)
  expect whereabouts(tab) == on_soil
  tab.pointer_down()
  wait(3s)
  tab.pointer_up()
  wait(6s)
  expect whereabouts(tab) == on_glass
}

test "a touch that's interrupted stops her, and a second finger doesn't" {
  set_time_limit(120s)
  tab = facing_the_glass()
  tab.finger_down(css(".scene"), 400.0, 220.0)
  tab.cancel_touch()
  wait(3s)
  expect whereabouts(tab) == on_soil

  tab.finger_down(css(".scene"), 400.0, 220.0)
  tab.finger_down(css(".scene"), 300.0, 480.0, finger: 2)
  tab.finger_up(finger: 2)
  wait(3s)
  expect whereabouts(tab) == on_glass
}

test "a key that's let go while the help is open doesn't stay held" {
  set_time_limit(120s)
  tab = facing_the_glass()
  tab.key_down("w")
  tab.click("Help")
  wait(3s)
  tab.key_up("w")
  tab.click("Back to the tank")
  wait(3s)
  expect whereabouts(tab) == on_soil
}

test "of two keys that do the same, letting go of one leaves the other held" {
  set_time_limit(120s)
  tab = facing_the_glass()
  tab.key_down("w")
  tab.key_down("up")
  tab.key_up("w")
  wait(3s)
  expect whereabouts(tab) == on_glass
}

test "the dish is on her left, and the log is on her right" {
  set_time_limit(120s)
  (key, thing) = each(("left", "dish"), ("right", "log"))
  tab = start_walking(1)
  hold_key(tab, key, 500ms)
  tab.key_down("up")
  expect becomes_true(4s, () => whereabouts(tab).ends_with("on the {thing}"))
}

test "V shows the whole tank while she's hurrying" {
  set_time_limit(120s)
  tab = start_walking(1)
  tab.key_down("shift")
  tab.key_down("up")
  tab.press("v")
  expect tab.attribute("Whole tank", "aria-pressed") == "true"
}

test "the tools' keys work, whichever walking key is held" {
  set_time_limit(120s)
  tab = start_walking(1)
  held = each("up", "left", "down", "shift")
  tab.key_down(held)

  // A key that steers takes the lead straight back.
  tab.press("l")
  wait(500ms)
  expect tab.attribute("Let her lead", "aria-pressed") == "{held == "down" or held == "shift"}"
  tab.press("v")
  expect tab.attribute("Whole tank", "aria-pressed") == "true"
  tab.press("?")
  tab.click("Back to the tank")
  expect tab.is_visible("Unfold")
  tab.press("u")
  expect not tab.is_visible("Unfold")
}

test "with Ctrl, Alt or Command held, no key does anything" {
  set_time_limit(120s)
  tab = start_walking(42)
  for modifier in ["ctrl", "alt", "meta"] {
    tab.key_down(modifier)
    for key in ["p", "l", "v", "u", "w"] {
      hold_key(tab, key, 500ms)
      expect tab.count(css(".toast")) == 0 and tab.is_visible("Unfold")
      expect tab.attribute("Let her lead", "aria-pressed") == "false"
      expect tab.attribute("Whole tank", "aria-pressed") == "false"
    }

    tab.key_up(modifier)
  }

  unfold(tab)
  expect figures(tab) == [1, 0, 0, 0]
}

// Her walk, after a finger has been held just ahead of her for a second and a half.
fn walked_by_finger(has_notice: Bool) -> (List<Int>, List<Text>) {
  tab = start_walking(42, device: touch_screen(568, 320))
  if has_notice { tab.tap("Pounce") }
  wait(250ms)
  finger = BoundingBox { x: 284.0, y: 125.0, width: 1.0, height: 1.0 }
  if has_notice { expect tab.bounding_box(css(".toast")).overlaps(finger) }
  tab.finger_down(css(".scene"), finger.x, finger.y)
  wait(1.5s)
  tab.finger_up()
  unfold(tab)
  (figures(tab), listed(tab))
}

test "a finger on a notice steers her as if the notice weren't there" {
  set_time_limit(120s)
  walked = walked_by_finger(false)
  expect walked.0[0] > 1 and walked_by_finger(true) == walked
}

test "a press on a notice's × dismisses it, and doesn't steer" {
  set_time_limit(120s)
  tab = start_walking(42, device: touch_screen(568, 320))
  tab.tap("Pounce")
  wait(250ms)
  if each(false, true) {
    tab.hover("Dismiss")
    tab.pointer_down()
    wait(500ms)
    tab.pointer_up()
  } else {
    tab.finger_down("Dismiss", 10.0, 10.0)
    wait(250ms)
    tab.finger_up()
  }

  wait(500ms)
  expect not tab.is_visible("Nothing to pounce on")
  unfold(tab)
  expect figures(tab) == [1, 0, 0, 0]
}
