import test_tabs { BrowserTab, becomes_true, css, wait }
import ./helpers { start_walking, whereabouts }

with test_tabs

const on_soil = "Right way up on the soil"
const on_glass = "Sideways on the glass"

// Three seconds of walking from here takes her up the front glass.
fn facing_the_glass() -> BrowserTab {
  tab = start_walking()
  tab.press("s")
  wait(2s)
  tab
}

test "holding the pointer ahead of her walks her on, and letting go stops her" {
  set_time_limit(120s)
  tab = facing_the_glass()
  tab.point_at(css(".scene"), 400.0, 220.0)
  wait(3s)
  expect whereabouts(tab) == on_soil
  tab.pointer_down()
  wait(3s)
  tab.pointer_up()
  wait(6s)
  expect whereabouts(tab) == on_glass
}

test "a touch that's interrupted stops her, and a second finger doesn't" {
  set_time_limit(120s)
  tab = facing_the_glass()
  tab.finger_down(css(".scene"), 400.0, 220.0)
  tab.cancel_touch()
  wait(3s)
  expect whereabouts(tab) == on_soil

  tab.finger_down(css(".scene"), 400.0, 220.0)
  tab.finger_down(css(".scene"), 300.0, 480.0, finger: 2)
  tab.finger_up(finger: 2)
  wait(3s)
  expect whereabouts(tab) == on_glass
}

test "a key that's let go while the help is open doesn't stay held" {
  set_time_limit(120s)
  tab = facing_the_glass()
  tab.key_down("w")
  tab.click("Help")
  wait(3s)
  tab.key_up("w")
  tab.click("Back to the tank")
  wait(3s)
  expect whereabouts(tab) == on_soil
}

test "of two keys that do the same, letting go of one leaves the other held" {
  set_time_limit(120s)
  tab = facing_the_glass()
  tab.key_down("w")
  tab.key_down("up")
  tab.key_up("w")
  wait(3s)
  expect whereabouts(tab) == on_glass
}

test "the dish is on her left, and the log is on her right" {
  set_time_limit(120s)
  (key, thing) = each(("left", "dish"), ("right", "log"))
  tab = start_walking()
  tab.key_down(key)
  wait(500ms)
  tab.key_up(key)
  tab.key_down("up")
  expect becomes_true(4s, () => whereabouts(tab).ends_with("on the {thing}"))
}

test "V shows the whole tank while she's hurrying" {
  set_time_limit(120s)
  tab = start_walking()
  tab.key_down("shift")
  tab.key_down("up")
  tab.press("v")
  expect tab.attribute("Whole tank", "aria-pressed") == "true"
}

test "the tools' keys work, whichever walking key is held" {
  set_time_limit(120s)
  tab = start_walking()
  held = each("up", "left", "down", "shift")
  tab.key_down(held)

  // A key that steers takes the lead straight back.
  tab.press("l")
  wait(500ms)
  expect tab.attribute("Let her lead", "aria-pressed") == "{held == "down" or held == "shift"}"
  tab.press("v")
  expect tab.attribute("Whole tank", "aria-pressed") == "true"
  tab.press("?")
  tab.click("Back to the tank")
  expect tab.is_visible("Unfold")
  tab.press("u")
  expect not tab.is_visible("Unfold")
}
