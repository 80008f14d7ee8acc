import test_tabs { css, wait }
import ./helpers {
  expect_apart_in_window, open_page, open_tank, start_walking, still_screen, whereabouts,
}

with test_tabs

test "she turns about, climbs the front glass and ends up on the lid" {
  set_time_limit(120s)
  tab = start_walking(1)
  expect whereabouts(tab) == "Right way up on the soil"
  tab.press("down")
  tab.key_down("up")
  wait(4s)
  expect whereabouts(tab) == "Sideways on the glass"
  wait(4s)
  expect whereabouts(tab) == "Upside down on the lid"
}

test "the address names the terrarium, and brings it back" {
  set_time_limit(120s)
  tab = open_tank(42)
  expect tab.texts(css(".eyebrow")) == ["Terrarium no. 42"]
  tab.click("Another terrarium")
  address = tab.address()
  number = address.strip_prefix("/?tank=") else panic("the address has no number")
  expect number != "42"
  tab.reload()
  expect tab.texts(css(".eyebrow")) == ["Terrarium no. {number}"]
}

test "an address that names no terrarium gets one" {
  set_time_limit(120s)
  tab = open_page(each("/", "/?tank=0", "/?tank=1000", "/?tank=moss"))
  expect 1 <= (tab.address().strip_prefix("/?tank=")?.to_int() else 0) <= 999
}

test "on a phone, with less motion, the view doesn't roll and the strip comes at once" {
  set_time_limit(120s)
  tab = start_walking(1, device: still_screen(360, 700))
  expect tab.attribute("Whole tank", "aria-pressed") == "true"
  expect not tab.overflows_horizontally(css(".tools"))
  expect not tab.bounding_box(css(".checklist")).overlaps(tab.bounding_box(css(".whereabouts")))
  tab.click("Unfold")
  expect tab.is_visible("Her walk so far") and not tab.overflows_horizontally(css(".ending"))
}

test "nothing that's pressed at random breaks the page" {
  set_time_limit(240s)
  start_walking(1).run_random_steps(30)
}

test "the picture survives a window that suddenly gets narrower than the title was" {
  set_time_limit(120s)
  tab = open_tank(1)
  wait(1s)
  tab.resize(120, 520)
  wait(1s)
  expect tab.color_at(css(".scene"), 60.0, 400.0).r > 40
}

test "the title is all there in the smallest windows that the page must fit, and in larger ones" {
  set_time_limit(120s)
  tab = open_tank(888)
  for short in [320, 340, 381, 568] {
    for long in [568, 600, 700, 1280] {
      for (width, height) in [(short, long), (long, short)] {
        tab.resize(width, height)
        expect_apart_in_window(tab.bounding_boxes(css(".title :is(h1, p, button)")), width, height)
      }
    }
  }
}
