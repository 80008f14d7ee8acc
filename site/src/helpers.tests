import test_tabs { BrowserTab, css, open_blank_tab, wait }

// A small window and few frames keep the tests quick.
pub fn open_tank(address: Str = "/?tank=1") -> BrowserTab {
  tab = open_blank_tab()
  tab.resize(800, 520)
  tab.set_frame_rate(4)
  tab.visit(address)
  tab
}

pub fn start_walking() -> BrowserTab {
  tab = open_tank()
  tab.click("Wake her up")
  tab
}

// A touch screen gets larger buttons.
pub fn start_by_touch(width: Int, height: Int, seed: Int = 1) -> BrowserTab {
  tab = open_blank_tab()
  tab.add_touch_screen()
  tab.resize(width, height)
  tab.set_frame_rate(4)
  tab.visit("/?tank={seed}")
  tab.click("Wake her up")
  tab
}

pub fn whereabouts(tab: BrowserTab) -> Text { tab.texts(css(".whereabouts"))[0] }

pub fn unfold(tab: BrowserTab) {
  tab.click("Unfold")
  wait(7s)
}

// The faces walked, how many were upside down, the footprints and the crickets.
pub fn figures(tab: BrowserTab) -> List<Int> {
  tab.texts(css(".ending dd")).filter_map(text => text.to_int())
}

pub fn listed(tab: BrowserTab) -> List<Text> { tab.texts(css(".stretches li")) }
