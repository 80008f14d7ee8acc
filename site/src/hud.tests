import test_tabs { BrowserTab, becomes_true, css, wait }
import ./helpers {
  Device, expect_apart_in_window, figures, is_inside, lead_both, lead_to_the_log, open_tank,
  side_by_side, side_by_side_on_a_phone, start_walking, toggle_lead_in_both, touch_screen, unfold,
  wait_both, whereabouts,
}
import ./play/helpers as hunts
import ./play/hunt { Hunt }

with test_tabs

test "when she leads, she stops at a hiding place, and it's ticked off" {
  set_time_limit(120s)
  tab = start_walking(1)
  expect tab.texts(css(".checklist h2")) == ["0 of 5 hiding places"]
  tab.press("l")
  expect tab.attribute("Let her lead", "aria-pressed") == "true"
  expect becomes_true(20s, () => tab.is_visible("Found: In the hollow log"))
  expect tab.texts(css(".checklist h2")) == ["1 of 5 hiding places"]
  expect tab.texts(css(".found")) == ["In the hollow log Found"]
  expect whereabouts(tab).ends_with("on the log")
  expect tab.attribute("Let her lead", "aria-pressed") == "false"
}

// Returns what the page said in each frame.
fn watch(tab: BrowserTab, edit walk: Hunt, frames: Int) -> List<Text> {
  var said = List<Text>()
  for _ in 0..frames {
    wait_both(edit walk, 1)
    said.push(tab.texts(css(".cricket-news")).join(""))
    expect said.last() == (walk.mood_nearby().map(mood => "A cricket is {mood.title}") else "")
  }

  said
}

test "the page says what the nearby crickets are doing, however long the title was shown" {
  set_time_limit(120s)
  tab = open_tank(42)
  wait(each(1s, 1m))
  tab.click("Wake her up")
  var walk = hunts.new_hunt(42)
  toggle_lead_in_both(tab, edit walk)
  expect Set.of(watch(tab, edit walk, 50)) == Set.of([
    "",
    "A cricket is about to look up",
    "A cricket is feeding",
    "A cricket is watching",
  ])
}

test "a cricket that's halfway through a bolt waits out the help or the strip, and runs on" {
  set_time_limit(120s)
  var (tab, walk) = side_by_side(Device {})
  toggle_lead_in_both(tab, edit walk)
  while not walk.loose.any(insect => insect.mood() == :running) { _ = watch(tab, edit walk, 1) }
  (away, back) = each(("Help", "Back to the tank"), ("Unfold", "Keep walking"))
  tab.click(away)
  wait(10s)
  tab.click(back)
  expect Set.of(watch(tab, edit walk, 40)).size == 4
}

test "on a phone that's held sideways, news of a find doesn't cover the button that leads on" {
  set_time_limit(120s)
  tab = start_walking(1, device: touch_screen(667, 320))
  lead_to_the_log(tab)
  expect not tab.bounding_box(css(".toasts [data-kind]")).overlaps(tab.bounding_box("Let her lead"))
}

fn overlays() -> Text {
  css(".checklist, .whereabouts, .cricket-news, .tools button, .toasts [data-kind]")
}

test "on any screen, all that's laid over the tank is in the window, and none of it overlaps" {
  set_time_limit(120s)
  (width, height) = each((320, 568), (568, 320), (844, 390), (720, 510), (390, 800))
  tab = start_walking(42, device: touch_screen(width, height))
  lead_to_the_log(tab)
  boxes = tab.bounding_boxes(overlays())
  expect boxes.size == 10
  expect_apart_in_window(boxes, width, height)
}

test "in small windows, two notices overlap nothing, with the clues folded or open" {
  set_time_limit(120s)
  (width, height) = each((568, 320), (320, 568), (568, 501))
  tab = start_walking(42, device: touch_screen(width, height))
  lead_to_the_log(tab)
  tab.tap("Pounce")
  wait(500ms)
  for _ in 0..2 {
    expect tab.count(css(".toast")) == 2 and tab.is_visible(css(".cricket-news"))
    expect_apart_in_window(tab.bounding_boxes(overlays()), width, height)
    tab.tap("Clues")
  }
}

test "on a phone, all six buttons can be read, and nothing overlaps before or after a pounce at nothing" {
  set_time_limit(120s)
  (width, height) = each((320, 568), (568, 320), (390, 800), (360, 640), (667, 375), (844, 390))
  tab = start_walking(42, device: touch_screen(width, height))
  names = ["Pounce", "Taste the air", "Let her lead", "Whole tank", "Unfold", "Help"]
  expect tab.texts(css(".tools button")) == names.map(name => Text(name))
  for name in names {
    box = tab.bounding_box(name)
    expect min(box.width, box.height) >= 36.0 and not tab.overflows_horizontally(name)
  }

  expect_apart_in_window(
    tab.bounding_boxes(overlays()) + [tab.bounding_box(css(".prompt"))],
    width,
    height,
  )
  tab.tap("Pounce")
  wait(500ms)
  expect tab.is_visible("Nothing to pounce on") and not tab.is_visible(css(".prompt"))
  expect_apart_in_window(tab.bounding_boxes(overlays()), width, height)
}

// Folded entries are still there for a screen reader, so this asks which lie inside their rows.
fn readable_entries(tab: BrowserTab) -> List<Text> {
  (rows, texts) = (tab.bounding_boxes(css(".checklist li")), tab.texts(css(".checklist li")))
  var readable = List<Text>()
  for i, words in tab.bounding_boxes(css(".checklist li div")) {
    if is_inside(words, rows[i]) and is_inside(words, tab.bounding_box(css(".checklist"))) {
      readable.push(texts[i])
    }
  }

  readable
}

test "on a small screen, a press opens the clues, and another brings back the stars" {
  set_time_limit(120s)
  (width, height) = each((390, 800), (568, 320), (320, 568), (600, 510))
  tab = start_walking(42, device: touch_screen(width, height))
  lead_to_the_log(tab)
  wait(1s)
  expect readable_entries(tab) == [] and tab.attribute("Clues", "aria-expanded") == "false"
  tab.tap("Clues")
  expect readable_entries(tab) == [
    "In the hollow log Found",
    "In the coconut Its vine hangs from the lid.",
    "Under the ledge The flat stone has another side.",
    "Behind the bark It curls against the back glass.",
    "Under a leaf A top leaf touches the glass.",
  ]
  expect tab.is_visible("Found: In the hollow log") and tab.is_visible(css(".cricket-news"))
  expect_apart_in_window(tab.bounding_boxes(overlays()), width, height)
  tab.tap("Clues")
  expect readable_entries(tab) == [] and tab.bounding_boxes(css(".checklist li svg")).size == 5
}

test "the clues open and fold by keyboard, and the first prompt doesn't cover them" {
  set_time_limit(120s)
  tab = start_walking(1, device: touch_screen(568, 320))
  key = each("enter", "space")
  tab.press("tab")
  expect tab.is_focused("Clues")
  tab.press(key)
  expect readable_entries(tab).size == 5 and not tab.is_visible(css(".prompt"))
  tab.press(key)
  expect readable_entries(tab) == [] and tab.is_visible(css(".prompt"))
}

test "a press that's held on the checklist never steers her, whether it's folded or open" {
  set_time_limit(120s)
  tab = start_walking(1, device: touch_screen(390, 800))
  for i, share in [0.1, 0.1, 0.5, 0.5, 0.9, 0.9] {
    box = tab.bounding_box(css(".checklist"))
    tab.point_at(css(".checklist"), box.width * share, box.height * share)
    tab.pointer_down()
    wait(1s)
    tab.pointer_up()
    expect tab.attribute("Clues", "aria-expanded") == "{i % 2 == 0}"
  }

  unfold(tab)
  expect figures(tab) == [1, 0, 0, 0]
}

test "a large screen shows the clues, and has no button to fold them" {
  set_time_limit(120s)
  tab = start_walking(1)
  expect readable_entries(tab).size == 5 and not tab.is_visible("Clues")
}

test "in a middling window, the first prompt is clear of the clues and the buttons" {
  set_time_limit(120s)
  tab = start_walking(42)
  for (width, height) in [(800, 520), (800, 600), (960, 540), (1024, 600), (701, 501)] {
    tab.resize(width, height)
    expect readable_entries(tab).size == 5 and not tab.overflows_horizontally(css(".prompt"))
    boxes = tab.bounding_boxes(overlays()) + [tab.bounding_box(css(".prompt"))]
    expect_apart_in_window(boxes, width, height)
  }

  tab.resize(320, 256)
  expect not tab.is_visible(css(".prompt"))
}

test "in a low window, the help opens at its beginning" {
  set_time_limit(120s)
  tab = start_walking(1, device: touch_screen(667, 320))
  tab.click("Help")
  expect tab.bounding_box(css("dialog h2")).y > tab.bounding_box(css("dialog")).y
}

test "the title mentions the crickets, the checklist counts them, and Help explains stalking" {
  set_time_limit(120s)
  (width, height) = each((1280, 800), (390, 800))
  tab = open_tank(42, device: Device { width, height })
  expect tab.has_text(css(".title"), "six crickets")
  tab.click("Wake her up")
  expect tab.texts(css(".checklist p")) == ["0 of 6 crickets"]
  expect readable_entries(tab).is_empty() == (width == 390)
  count = tab.bounding_box(css(".checklist p"))
  expect count.height > 14.0 and is_inside(count, tab.bounding_box(css(".checklist")))
  tab.click("Help")
  expect tab.has_text(css("dialog"), "To stalk a cricket")
}

fn keys_in_help(tab: BrowserTab) -> List<Text> {
  tab.click("Help")
  keys = tab.texts(css("dialog dl div"))
  tab.click("Back to the tank")
  keys
}

test "Help lists six keys, and after the fifth find five, with T for a cricket" {
  set_time_limit(240s)
  var (tab, walk) = side_by_side_on_a_phone()
  expect keys_in_help(tab) == [
    "Pounce on the nearest cricket in reach P",
    "Taste the air, to see the way to a hiding place T",
    "Let her lead, as far as the next one L",
    "See the whole tank, which doesn't roll V",
    "Unfold her walk so far U",
    "Show this help ?",
  ]
  for _ in 0..5 { lead_both(tab, edit walk) }
  tab.click("Keep walking")
  expect keys_in_help(tab) == [
    "Pounce on the nearest cricket in reach P",
    "Taste the air, to see the way to a cricket T",
    "See the whole tank, which doesn't roll V",
    "Unfold her walk so far U",
    "Show this help ?",
  ]
}
