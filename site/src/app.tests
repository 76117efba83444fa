import test_tabs { css, open_tab }

test "the page draws a foam" with test_tabs {
  tab = open_tab("/")
  middle = tab.bounding_box(css("#foam")).width / 2.0
  expect tab.color_at(css("#foam"), middle, middle).a > 0
  expect tab.color_at(css("#foam"), 2.0, 2.0).a == 0
}
