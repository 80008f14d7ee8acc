import test_tabs { becomes_true, css, open_blank_tab, wait }
import ./helpers { open_tank, start_by_touch, start_walking, whereabouts }

with test_tabs

test "she turns about, climbs the front glass and ends up on the lid" {
  set_time_limit(120s)
  tab = start_walking()
  expect whereabouts(tab) == "Right way up on the soil"
  tab.press("down")
  tab.key_down("up")
  wait(4s)
  expect whereabouts(tab) == "Sideways on the glass"
  wait(4s)
  expect whereabouts(tab) == "Upside down on the lid"
}

test "when she leads, she stops at a hiding place, and it's ticked off" {
  set_time_limit(120s)
  tab = start_walking()
  expect tab.texts(css(".checklist h2")) == ["0 of 5 hiding places"]
  tab.press("l")
  expect tab.attribute("Let her lead", "aria-pressed") == "true"
  expect becomes_true(20s, () => tab.is_visible("Found: In the hollow log"))
  expect tab.texts(css(".checklist h2")) == ["1 of 5 hiding places"]
  expect tab.texts(css(".found")) == ["In the hollow log Found"]
  expect whereabouts(tab).ends_with("on the log")
  expect tab.attribute("Let her lead", "aria-pressed") == "false"
}

test "the address names the terrarium, and brings it back" {
  set_time_limit(120s)
  tab = open_tank(address: "/?tank=42")
  expect tab.texts(css(".eyebrow")) == ["Terrarium no. 42"]
  tab.click("Another terrarium")
  address = tab.address()
  number = address.strip_prefix("/?tank=") else panic("the address has no number")
  expect number != "42"
  tab.reload()
  expect tab.texts(css(".eyebrow")) == ["Terrarium no. {number}"]
}

test "an address that names no terrarium gets one" {
  set_time_limit(120s)
  tab = open_tank(address: each("/", "/?tank=0", "/?tank=1000", "/?tank=moss"))
  expect 1 <= (tab.address().strip_prefix("/?tank=")?.to_int() else 0) <= 999
}

test "on a phone, with less motion, the view doesn't roll and the strip comes at once" {
  set_time_limit(120s)
  tab = open_blank_tab()
  tab.resize(360, 700)
  tab.set_frame_rate(4)
  tab.set_reduced_motion(true)
  tab.visit("/?tank=1")
  tab.click("Wake her up")
  expect tab.attribute("Whole tank", "aria-pressed") == "true"
  expect not tab.overflows_horizontally(css(".tools"))
  expect not tab.bounding_box(css(".checklist")).overlaps(tab.bounding_box(css(".whereabouts")))
  tab.click("Unfold")
  expect tab.is_visible("Her walk so far") and not tab.overflows_horizontally(css(".ending"))
}

test "nothing that's pressed at random breaks the page" {
  set_time_limit(240s)
  start_walking().run_random_steps(30)
}

test "the picture survives a window that suddenly gets narrower than the title was" {
  set_time_limit(120s)
  tab = open_tank()
  wait(1s)
  tab.resize(120, 520)
  wait(1s)
  expect tab.color_at(css(".scene"), 60.0, 400.0).r > 40
}

test "on a phone that's held sideways, news of a find doesn't cover the button that leads on" {
  set_time_limit(120s)
  tab = start_by_touch(667, 320)
  tab.click("Let her lead")
  expect becomes_true(20s, () => tab.is_visible("Found: In the hollow log"))
  expect not tab.bounding_box(css(".toasts [data-kind]")).overlaps(tab.bounding_box("Let her lead"))
}

test "on any screen, all that's laid over the tank is in the window, and none of it overlaps" {
  set_time_limit(120s)
  (width, height) = each((320, 568), (568, 320), (844, 390), (720, 510))
  tab = start_by_touch(width, height)
  tab.click("Let her lead")
  expect becomes_true(20s, () => tab.is_visible("Found: In the hollow log"))
  boxes = tab.bounding_boxes(css(".checklist, .whereabouts, .tools button, .toasts [data-kind]"))
  expect boxes.size == 8
  for i, box in boxes {
    expect 0.0 <= box.x <= F64(width) - box.width and 0.0 <= box.y <= F64(height) - box.height
    expect boxes[..i].filter(other => other.overlaps(box)) == []
  }
}

test "in a low window, the help opens at its beginning" {
  set_time_limit(120s)
  tab = start_by_touch(667, 320)
  tab.click("Help")
  expect tab.bounding_box(css("dialog h2")).y > tab.bounding_box(css("dialog")).y
}
