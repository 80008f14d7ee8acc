import test_tabs { BrowserTab, css, open_blank_tab, wait }
import ./play/helpers as hunts
import ./play/hunt { Hunt }
import ./play/steering { Control, Steering }

// A small window and few frames keep the tests quick.
pub fn open_tank(address: Str = "/?tank=1") -> BrowserTab {
  tab = open_blank_tab()
  tab.resize(800, 520)
  tab.set_frame_rate(4)
  tab.visit(address)
  tab
}

pub fn start_walking() -> BrowserTab {
  tab = open_tank()
  tab.click("Wake her up")
  tab
}

// A touch screen gets larger buttons.
pub fn start_by_touch(width: Int, height: Int, seed: Int = 1) -> BrowserTab {
  tab = open_blank_tab()
  tab.add_touch_screen()
  tab.resize(width, height)
  tab.set_frame_rate(4)
  tab.visit("/?tank={seed}")
  tab.click("Wake her up")
  tab
}

pub fn whereabouts(tab: BrowserTab) -> Text { tab.texts(css(".whereabouts"))[0] }

pub fn unfold(tab: BrowserTab) {
  tab.click("Unfold")
  wait(7s)
}

// The faces walked, how many were upside down, the footprints and the crickets.
pub fn figures(tab: BrowserTab) -> List<Int> {
  tab.texts(css(".ending dd")).filter_map(text => text.to_int())
}

pub fn listed(tab: BrowserTab) -> List<Text> { tab.texts(css(".stretches li")) }

// The page and a game without it go on side by side. With less motion, the strip comes at once.
pub fn side_by_side() -> (BrowserTab, Hunt) {
  tab = open_blank_tab()
  tab.resize(390, 800)
  tab.set_frame_rate(4)
  tab.set_reduced_motion(true)
  tab.visit("/?tank=42")
  wait(1s)
  tab.click("Wake her up")
  tab.press("v")
  (tab, hunts.new_hunt(42))
}

pub fn lead_both(tab: BrowserTab, edit walk: Hunt) {
  tab.press("l")
  walk.toggle_lead()
  var frames = 0
  while walk.is_leading {
    walk.advance(Steering {}, 0.25)
    frames += 1
  }

  wait(250ms * frames)
}

pub fn press_keys(tab: BrowserTab, frames: [List<Control>]) {
  var down = List<Control>(), unwaited = 0
  for i, held in frames {
    for (control, key) in [
      (Control.ahead, "up"),
      (Control.left, "left"),
      (Control.right, "right"),
    ] {
      if held.has(control) and not down.has(control) { tab.key_down(key) }
      if down.has(control) and not held.has(control) { tab.key_up(key) }
    }

    // One long wait is much quicker than many short ones.
    down = held
    unwaited += 1
    if frames.get(i + 1) == held { continue }
    wait(250ms * unwaited)
    unwaited = 0
  }
}
