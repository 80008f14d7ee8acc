import test_tabs { BrowserTab, css, open_tab, wait }

with test_tabs

fn whereabouts(tab: BrowserTab) -> Text { tab.texts(css(".whereabouts"))[0] }

test "she turns about, climbs the front glass and ends up on the lid" {
  set_time_limit(120s)
  tab = open_tab("/")
  tab.set_frame_rate(4)
  expect whereabouts(tab) == "Right way up on the soil"
  tab.press("down")
  tab.key_down("up")
  wait(4s)
  expect whereabouts(tab) == "Sideways on the glass"
  wait(4s)
  expect whereabouts(tab) == "Upside down on the lid"
}
