import test_tabs { TestColor, css, open_tab, wait }

test "the page opens on the tunnel" with test_tabs {
  tab = open_tab("/")
  wait(100ms)
  expect tab.title() == "Trains of Steam Rings"
  expect tab.color_at(css("#scene"), 10.0, 150.0) == TestColor { r: 12, g: 11, b: 32, a: 255 }
}
