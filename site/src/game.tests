import test_tabs { BrowserTab, becomes_true, css, wait }
import ./helpers { figures, hold_key, lead_to_the_log, listed, still_screen }

with test_tabs

// What the page says of her walk.
data Report { found: List<Text>, figures: List<Int>, stretches: List<Text> }

fn report(tab: BrowserTab) -> Report {
  found = tab.texts(css(".checklist h2"))
  tab.click("Unfold")
  seen = Report { found, figures: figures(tab), stretches: listed(tab) }
  tab.click("Keep walking")
  seen
}

fn after_one_find() -> BrowserTab {
  tab = helpers.start_walking(42, device: still_screen(390, 600))
  lead_to_the_log(tab)
  wait(1s)
  tab
}

// Some presses walk her on, so her last stretch may have grown.
fn expect_nothing_lost(earlier: Report, later: Report) {
  expect later.found == ["1 of 5 hiding places"]
  for i, figure in earlier.figures { expect later.figures[i] >= figure }
  for i in 0..earlier.stretches.size - 1 { expect later.stretches[i] == earlier.stretches[i] }
}

test "opening the help and closing it leaves her walk as it was" {
  set_time_limit(120s)
  tab = after_one_find()
  earlier = report(tab)
  expect earlier.found == ["1 of 5 hiding places"] and earlier.stretches[0] == "1–7 soil"
  tab.click("Help")
  wait(1s)
  if each(true, false) { tab.click("Back to the tank") } else { tab.press("escape") }
  wait(1s)
  expect report(tab) == earlier
}

// The screen's text has them as "[Help]", "[Whole tank, on]" or "[Dismiss: ×]".
fn buttons_shown(tab: BrowserTab) -> List<Text> {
  tab.screen().split('[').list()[1..].map(rest => Text(rest.cut(']').0.cut(',').0.cut(':').0))
}

test "no button but Leave shortens her walk or forgets a find" {
  set_time_limit(120s)
  tour: List<Text> = [
    "Dismiss",
    "Clues",
    "Clues",
    "Pounce",
    "Taste the air",
    "Let her lead",
    "Let her lead",
    "Whole tank",
    "Whole tank",
    "Help",
    "Back to the tank",
    "Unfold",
    "Zoom in",
    "Zoom out",
    "Zoom in",
    "Show all",
    "Save the picture",
    "Another terrarium",
    "Stay",
    "Keep walking",
  ]
  tab = after_one_find()
  earlier = report(tab)
  for button in tour {
    // A button that's added to the page has to be added to the tour.
    expect buttons_shown(tab).filter(shown => shown != "Leave" and not tour.has(shown)) == []
    expect buttons_shown(tab).has(button)
    tab.click(button)
    wait(250ms)
  }

  expect becomes_true(10s, () => tab.downloads().size == 1)
  expect_nothing_lost(earlier, report(tab))
}

// Each is known by the button that leads back from it.
table Screen | way_back: Str {
  question   | "Stay"
  help       | "Back to the tank"
  strip      | "Keep walking"
}

// With none, it goes back to the tank.
fn go_to(tab: BrowserTab, wanted: Screen?) {
  if Screen.all.first_where(screen => tab.is_visible(screen.way_back)) == wanted { return }
  for screen in Screen.all {
    if tab.is_visible(screen.way_back) { tab.click(screen.way_back) }
  }

  screen = wanted else return
  tab.click(if screen == :help { "Help" } else { "Unfold" })
  if screen == :question { tab.click("Another terrarium") }
}

test "no key shortens her walk or forgets a find, on any screen" {
  set_time_limit(240s)
  screen: Screen? = each(none, Screen.help, Screen.strip, Screen.question)
  named =
    "enter space escape tab backspace delete home end pageup pagedown shift up down left right"
  typed = "abcdefghijklmnopqrstuvwxyz0123456789`-=[]\\;',./?"
  tab = after_one_find()
  earlier = report(tab)
  var keys = named.words().list().map(key => Text(key))
  for key in typed.chars { keys.push("{key}") }
  for key in keys {
    go_to(tab, screen)

    // Enter or Space on Leave would be leaving.
    if screen == :question { tab.focus("Stay") }
    tab.press(key)
  }

  // These also act for as long as they're held, and take back the lead that L gave her.
  go_to(tab, screen)
  for key in "up left right down w a s d shift".words() { hold_key(tab, key, 250ms) }

  go_to(tab, none)
  expect_nothing_lost(earlier, report(tab))
}
