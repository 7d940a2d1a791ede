import test_tabs { TestColor, css, open_tab, wait }

with test_tabs

test "the sign is drawn at the pointer" {
  tab = open_tab("/")
  tab.resize(1120, 660)
  tab.point_at(css("#field"), 300.0, 200.0)
  wait(100ms)
  expect tab.color_at(css("#field"), 300.0, 142.0) == TestColor { r: 191, g: 59, b: 47, a: 255 }
}
