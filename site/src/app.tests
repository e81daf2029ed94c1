import test_tabs { css, open_blank_tab, open_tab, wait }
import ./rules/station { alder_fen }
import ./steps { click_fitting, colored, open_blank_review, start_section, toggle_boundaries }

with test_tabs

test "every pipe and fitting is drawn" {
  tab = open_blank_review()
  expect tab.texts(css(".tag")) == alder_fen.fittings.map(it => it.tag)
  expect tab.count(css(".pipe:not(.legend *)")) == alder_fen.pipes.size
}

test "color runs through junctions to the boundaries, and follows them as they move" {
  tab = open_blank_review()
  start_section(tab, "G-100.1")
  expect colored(tab, :yellow).size == alder_fen.pipes.size
  toggle_boundaries(tab, ["ESD-101", "HV-101", "IJ-101"])
  expect colored(tab, :yellow) == ["G-100.1"]
  click_fitting(tab, "IJ-101")
  expect colored(tab, :yellow) == ["G-100.1", "G-100.2", "G-100.3", "G-101.1"]
  expect tab.texts(css(".fitting-target:has(.boundary) .tag")) == ["ESD-101", "HV-101"]
}

test "color doesn't pass between pipes that only cross" {
  tab = open_blank_review()
  toggle_boundaries(tab, ["HV-205", "HV-206"])
  start_section(tab, "D-205.1")
  expect colored(tab, :yellow) == ["D-203.2", "D-204.2", "D-205.1"]
}

test "a boundary on a meter or on bare pipe is refused, with a reason" {
  tab = open_blank_review()
  toggle_boundaries(tab, ["FT-301"])
  expect tab.is_visible("A boundary can't go through FT-301. Mark a valve or a flange beside it.")
  tab.click("Pipe G-301.2")
  expect tab.is_visible("A boundary goes at a valve or a flange. Click one that has a ring.")
  expect tab.count(css(".fitting-target .boundary")) == 0
}

test "the pointer previews the pipe that a new section would get" {
  tab = open_blank_review()
  toggle_boundaries(tab, ["HV-601"])
  tab.click("Name section")
  tab.hover("Pipe O-602.1")
  expect tab.attribute(css(".preview"), "d") == "M105 680L195 680"
}

test "the keyboard's focus previews a new section too, and says which pipe it's on" {
  tab = open_blank_review()
  toggle_boundaries(tab, ["HV-601"])
  tab.click("Name section")
  tab.focus("Pipe O-602.1")
  expect tab.count(css(".preview")) == 1
  expect tab.attribute(css(".preview"), "d") == "M105 680L195 680"
  expect tab.is_visible("Odorant injection, O-602.1 (unassigned)")
}

test "the drawing can be marked from the keyboard" {
  tab = open_blank_review()
  tab.click("Mark boundary")
  tab.press_in("IJ-101", "enter")
  tab.click("Name section")
  tab.press_in("Pipe G-100.1", "space")
  expect colored(tab, :yellow) == ["G-100.1"]
}

test "dragging the enlarged drawing marks nothing, and a click on it still does" {
  tab = open_blank_review()
  tab.click("Zoom in")
  wait(1s)
  before = tab.bounding_box("FL-701")
  tab.point_at(css(".diagram"), 500.0, 240.0)
  tab.pointer_down()
  tab.point_at(css(".diagram"), 500.0, 300.0)
  tab.pointer_up()
  wait(1s)
  expect tab.bounding_box("FL-701").y > before.y
    and tab.count(css(".fitting-target .boundary")) == 0
  click_fitting(tab, "FL-701")
  expect tab.count(css(".fitting-target .boundary")) == 1
}

test "the page fits a phone, where a tap elsewhere keeps a half-typed rating" {
  tab = open_blank_tab()
  tab.add_touch_screen()
  tab.resize(390, 844)
  tab.visit("/")
  expect not tab.overflows_horizontally(css("html"))
  tab.tap(css("[aria-label='FT-801'] .symbol"))
  tab.type("Rating (barg)", "2.5")
  tab.tap(css("[aria-label='TK-601'] .symbol"))
  expect tab.texts(css("[aria-label='FT-801'] .rating")) == ["2.5"]
  expect tab.is_visible("TK-601 · Odorant tank") and not tab.overflows_horizontally(css("html"))
}

test "no run of clicks and keys breaks the page" {
  set_time_limit(120s)
  tab = open_tab("/")
  tab.run_random_steps(120)
}

test "a long section scrolls inside the panel, and leaves the drawing where it is" {
  tab = open_blank_review()
  start_section(tab, "G-100.1")
  tab.scroll_by(css(".top"), 0.0, 300.0)
  expect tab.bounding_box(css(".top")).y == 0.0
}
