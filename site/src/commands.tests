import test_tabs { css, open_tab }
import ./steps { click_fitting }

with test_tabs

test "the chair can mark, undo and step through the sections by keys" {
  tab = open_tab("/")
  tab.press("b")
  click_fitting(tab, "HV-505")
  expect not tab.is_visible("1 open bypass")
  tab.press("ctrl+z")
  expect tab.is_visible("1 open bypass")
  tab.press("k")
  expect tab.value("Section name") == "Low-pressure outlet"
  tab.press("j")
  expect tab.value("Section name") == "Station inlet"
  tab.press("escape")
  expect tab.count(css(".entry")) == 6
}

test "the Next button keeps the focus from one section to another" {
  tab = open_tab("/")
  tab.press("j")
  tab.press_in("Next section", "enter")
  tab.press("enter")
  tab.double_click("Next section")
  expect tab.is_visible("5 of 6")
}

test "keys that are typed in a field aren't shortcuts" {
  tab = open_tab("/")
  tab.press("j")
  tab.press_in("Section name", "j")
  tab.press("escape")
  expect tab.is_visible("1 of 6") and tab.value("Section name") == "j"
}

test "help opens and closes" {
  tab = open_tab("/")
  tab.click("Help")
  expect tab.is_visible("Divide the station into sections")
  tab.click("Close")
  expect not tab.is_visible("Divide the station into sections")
}
