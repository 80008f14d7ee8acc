import test_tabs { BrowserTab, css, wait }
import ./helpers { open_tank }
import ./play/helpers as hunts
import ./play/hunt { Hunt }
import ./play/steering { Steering }

with test_tabs

// The page and a game without it go on side by side. Returns what the page said in each frame.
fn watch(tab: BrowserTab, edit walk: Hunt, frames: Int) -> List<Text> {
  var said = List<Text>()
  for _ in 0..frames {
    wait(250ms)
    walk.advance(Steering {}, 0.25)
    said.push(tab.texts(css(".cricket-news")).join(""))
    expect said.last() == (walk.mood_nearby().map(mood => "A cricket is {mood.title}") else "")
  }

  said
}

test "the page says what the nearby crickets are doing, however long the title was shown" {
  set_time_limit(120s)
  tab = open_tank(address: "/?tank=42")
  wait(each(1s, 1m))
  tab.click("Wake her up")
  tab.press("l")
  var walk = hunts.new_hunt(42)
  walk.toggle_lead()
  expect Set.of(watch(tab, edit walk, 50)) == Set.of([
    "",
    "A cricket is about to look up",
    "A cricket is feeding",
    "A cricket is watching",
  ])
}

test "a cricket that's halfway through a bolt waits out the help or the strip, and runs on" {
  set_time_limit(120s)
  tab = open_tank(address: "/?tank=42")
  wait(1s)
  tab.click("Wake her up")
  tab.press("l")
  var walk = hunts.new_hunt(42)
  walk.toggle_lead()
  while not walk.loose.any(insect => insect.mood() == :running) { _ = watch(tab, edit walk, 1) }
  (away, back) = each(("Help", "Back to the tank"), ("Unfold", "Keep walking"))
  tab.click(away)
  wait(10s)
  tab.click(back)
  expect Set.of(watch(tab, edit walk, 40)).size == 4
}
