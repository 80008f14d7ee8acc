// The Pounce button and its key, on the page.
import test_tabs { BrowserTab, css, wait }
import ./helpers {
  figures, lead_both, open_tank, press_keys, side_by_side_on_a_phone, start_walking, unfold,
  wait_both,
}
import ./play/helpers as hunts
import ./play/hunt { Hunt }
import ./play/steering { Steering }

with test_tabs

const nothing = "Nothing to pounce on"

fn is_lit(tab: BrowserTab) -> Bool { tab.count(css(".tools .lit", text: "Pounce")) == 1 }

fn notices(tab: BrowserTab, text: Str) -> Int {
  tab.texts(css(".toasts [data-kind]")).count(shown => shown.starts_with(text))
}

test "with nothing to pounce on, the page says so once, and she doesn't move" {
  set_time_limit(120s)
  tab = start_walking(42)
  expect not is_lit(tab)
  for _ in 0..3 { tab.press("p") }
  expect notices(tab, nothing) == 1

  // A toast stays past its time while its × is pointed at.
  tab.hover("Dismiss")
  for _ in 0..12 {
    wait(250ms)
    tab.press("p")
    expect notices(tab, nothing) == 1
  }

  tab.click("Dismiss")
  wait(500ms)
  expect notices(tab, nothing) == 0
  tab.click("Pounce")
  expect notices(tab, nothing) == 1
  unfold(tab)
  expect figures(tab) == [1, 0, 0, 0] and notices(tab, nothing) == 0
}

// She has just come within reach of a cricket, both on the page and in the game without it.
fn stalk_both_into_reach(tab: BrowserTab, edit walk: Hunt) {
  frames = hunts.stalk_into_reach(edit walk)
  press_keys(tab, frames)
  for control in frames.last() else [] {
    tab.key_up(if control == :ahead { "up" } else { control.name })
  }

  expect is_lit(tab)
}

test "when the button is lit, its key or any press on it catches a cricket, and then she stays" {
  set_time_limit(120s)
  var (tab, walk) = side_by_side_on_a_phone()
  stalk_both_into_reach(tab, edit walk)
  expect tab.texts(css(".checklist p")) == ["0 of 6 crickets"]
  match each("key", "mouse", "finger", "enter") {
    "key" => for _ in 0..3 { tab.press("p") }
    "mouse" => tab.click("Pounce")
    "finger" => tab.tap("Pounce")
    else => tab.press_in("Pounce", "enter")
  }

  wait(250ms)
  expect notices(tab, "Caught a cricket") == 1 and notices(tab, nothing) == 0 and not is_lit(tab)
  expect tab.texts(css(".checklist p")) == ["1 of 6 crickets"]
  walk.pounce()
  walk.advance(Steering {}, 0.25)
  wait(2s)
  tab.click("Unfold")
  expect figures(tab) == [walk.gecko.trail.faces.size, 0, walk.gecko.prints.size, 1]
}

test "a press that's held until she has landed is still one press" {
  set_time_limit(120s)
  var (tab, walk) = side_by_side_on_a_phone()
  stalk_both_into_reach(tab, edit walk)
  tab.point_at("Pounce", 20.0, 20.0)
  tab.pointer_down()
  wait(500ms)
  tab.pointer_up()
  expect notices(tab, "Caught a cricket") == 1 and notices(tab, nothing) == 0
}

test "a second finger can press Pounce while the first is steering, which goes on afterward" {
  set_time_limit(120s)
  var (tab, walk) = side_by_side_on_a_phone()
  stalk_both_into_reach(tab, edit walk)
  tab.finger_down(css(".scene"), 195.0, 330.0)
  tab.finger_down("Pounce", 20.0, 20.0, finger: 2)
  tab.finger_up(finger: 2)
  wait(250ms)
  expect tab.texts(css(".checklist p")) == ["1 of 6 crickets"]
  walk.pounce()
  walk.advance(Steering {}, 0.25)
  wait(1s)
  tab.finger_up()
  tab.click("Unfold")
  expect figures(tab)[2] > walk.gecko.prints.size + 3
}

test "P does nothing on the title, in Help or behind the strip, and Help tells of it" {
  set_time_limit(120s)
  title = open_tank(42)
  title.press("p")
  expect notices(title, nothing) == 0
  title.close()

  var (tab, walk) = side_by_side_on_a_phone()
  if each(false, true) { stalk_both_into_reach(tab, edit walk) }
  tab.click("Help")
  expect tab.has_text(css("dialog dl"), "Pounce on the nearest cricket in reach")
  expect tab.has_text(css("dialog"), "within her own length of her snout")
  tab.press("p")
  tab.click("Back to the tank")
  tab.click("Unfold")
  tab.press("p")
  expect notices(tab, nothing) == 0
  tab.click("Keep walking")
  wait(500ms)
  expect tab.texts(css(".checklist p")) == ["0 of 6 crickets"]
}

test "a pounce at nothing leaves her leading, and a pounce on a cricket ends her lead" {
  set_time_limit(120s)
  var (tab, walk) = side_by_side_on_a_phone()
  tab.press("l")
  tab.press("p")
  expect tab.attribute("Let her lead", "aria-pressed") == "true"
  tab.press("l")
  stalk_both_into_reach(tab, edit walk)
  tab.press("l")
  tab.press("p")
  expect tab.attribute("Let her lead", "aria-pressed") == "false"
  wait(250ms)
  expect tab.texts(css(".checklist p")) == ["1 of 6 crickets"]
}

test "with all five found, pouncing on the sixth cricket ends the game" {
  set_time_limit(10m)
  var (tab, walk) = side_by_side_on_a_phone()
  for _ in 0..5 { lead_both(tab, edit walk) }
  tab.click("Keep walking")
  while not walk.is_over() {
    stalk_both_into_reach(tab, edit walk)
    tab.press("p")
    walk.pounce()
    wait_both(edit walk, 1)
  }

  expect tab.texts(css(".ending h1")) == ["Every hiding place, and every cricket"]
  expect figures(tab)[0] == walk.gecko.trail.faces.size and figures(tab)[3] == 6
}
