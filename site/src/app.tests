import test_tabs { css, open_tab }

test "the terrarium is painted" with test_tabs {
  tab = open_tab("/")
  expect tab.color_at(css(".scene"), 640.0, 640.0).a == 255
}
