import test_tabs { css, open_tab }

test "each section's share of the bar is its share of the 90 segments" with test_tabs {
  tab = open_tab("/")
  whole = tab.bounding_box(css(".shares")).width
  shares = tab.bounding_boxes(css(".shares span")).map(box => (90.0 * box.width / whole).round())
  expect shares == [7.0, 14.0, 21.0, 8.0, 10.0, 16.0]
}
