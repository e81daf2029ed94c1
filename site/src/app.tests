import test_tabs { css }
import ./rules/station { sheet }
import ./steps { click_fitting, colored, open_blank_review, start_section, toggle_boundaries }

with test_tabs

test "every pipe and fitting is drawn" {
  tab = open_blank_review()
  expect tab.texts(css(".tag")) == sheet.fittings.map(it => it.tag)
  expect tab.count(css(".pipe:not(.legend *)")) == sheet.pipes.size
}

test "color runs through junctions to the boundaries, and follows them as they move" {
  tab = open_blank_review()
  start_section(tab, "G-100.1")
  expect colored(tab, :yellow).size == sheet.pipes.size
  toggle_boundaries(tab, ["ESD-101", "HV-101", "IJ-101"])
  expect colored(tab, :yellow) == ["G-100.1"]
  click_fitting(tab, "IJ-101")
  expect colored(tab, :yellow) == ["G-100.1", "G-100.2", "G-100.3", "G-101.1"]
  expect tab.texts(css(".fitting-target:has(.boundary) .tag")) == ["ESD-101", "HV-101"]
}

test "color doesn't pass between pipes that only cross" {
  tab = open_blank_review()
  toggle_boundaries(tab, ["HV-205", "HV-206"])
  start_section(tab, "D-205.1")
  expect colored(tab, :yellow) == ["D-203.2", "D-204.2", "D-205.1"]
}

test "a boundary on a meter or on bare pipe is refused, with a reason" {
  tab = open_blank_review()
  toggle_boundaries(tab, ["FT-301"])
  expect tab.is_visible("A boundary can't go through FT-301. Mark a valve or a flange beside it.")
  tab.click("Pipe G-301.2")
  expect tab.is_visible("A boundary goes at a valve or a flange. Click one that has a ring.")
  expect tab.count(css(".fitting-target .boundary")) == 0
}

test "the pointer previews the pipe that a new section would get" {
  tab = open_blank_review()
  toggle_boundaries(tab, ["HV-601"])
  tab.click("Name section")
  tab.hover("Pipe O-602.1")
  expect tab.attribute(css(".preview"), "d") == "M105 680L195 680"
}

test "the drawing can be marked from the keyboard" {
  tab = open_blank_review()
  tab.click("Mark boundary")
  tab.press_in("IJ-101", "enter")
  tab.click("Name section")
  tab.press_in("Pipe G-100.1", "space")
  expect colored(tab, :yellow) == ["G-100.1"]
}
