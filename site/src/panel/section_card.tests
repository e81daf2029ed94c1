import test_tabs { BrowserTab, css }
import ../steps {
  click_pipe, colored, name_section, open_blank_review, start_section, toggle_boundaries,
}

with test_tabs

// The inlet has 5 segments and 2 in its bypass. The filters have 5 each, 2 drains and 2 headers.
fn inlet_and_filters() -> BrowserTab {
  tab = open_blank_review()
  toggle_boundaries(tab, ["FL-101", "FL-301", "HV-205", "HV-206"])
  name_section(tab, "G-100.1", "Inlet")
  name_section(tab, "G-201.2", "Filters")
  tab
}

fn agenda(tab: BrowserTab) -> List<Text> { tab.texts(css(".entry strong")) }

test "a new section is called after its line, and its name is ready to type over" {
  tab = open_blank_review()
  start_section(tab, "G-301.2")
  expect tab.value("Section name") == "Meter run A"
  tab.press("x")
  expect tab.value("Section name") == "x"
}

test "a name that's left half typed goes to its own section" {
  tab = inlet_and_filters()
  tab.type("Section name", "Filter sk")
  click_pipe(tab, "G-301.2")
  tab.click("All sections")
  expect agenda(tab) == ["Inlet", "Filter sk", "Meter run A"]
}

test "a blank name is turned down" {
  tab = inlet_and_filters()
  tab.type("Section name", "  ")
  tab.press("enter")
  expect tab.value("Section name") == "Filters"
}

test "naming the same pipe again opens its section" {
  tab = inlet_and_filters()
  click_pipe(tab, "G-100.1")
  expect tab.value("Section name") == "Inlet" and tab.is_visible("1 of 2")
}

test "the meeting steps through the sections, and the others fade" {
  tab = inlet_and_filters()
  tab.click("Inspect and pin")
  expect tab.count(css(".wash.faded")) == 7
  tab.click("Next section")
  expect tab.value("Section name") == "Inlet" and tab.count(css(".wash.faded")) == 14
  click_pipe(tab, "G-202.2")
  expect tab.value("Section name") == "Filters"
  tab.click("All sections")
  expect tab.count(css(".wash.faded")) == 0
}

test "a section can be recolored and removed" {
  tab = inlet_and_filters()
  tab.click("Teal")
  expect colored(tab, :teal).size == 14 and colored(tab, :blue).is_empty()
  tab.click("Remove section")
  expect colored(tab, :teal).is_empty() and agenda(tab) == ["Inlet"]
}

test "the agenda can be put in another order" {
  tab = inlet_and_filters()
  tab.click("All sections")
  tab.press_in(css(".agenda li:first-child button:not(.entry)"), "space")
  tab.press("down")
  tab.press("space")
  expect agenda(tab) == ["Filters", "Inlet"] and colored(tab, :yellow).size == 7
}

test "a reviewed section needs another look once it has grown" {
  tab = inlet_and_filters()
  tab.double_click("Mark as reviewed")
  tab.click("All sections")
  expect tab.texts(css(".entry .badge")) == ["Not reviewed", "Reviewed"]
  toggle_boundaries(tab, ["HV-206"])
  expect tab.texts(css(".entry .badge")) == ["Not reviewed", "Grown since review"]
}

test "a section's name is written on the drawing, and opens it" {
  tab = inlet_and_filters()
  expect tab.texts(css(".name")) == ["1. Inlet", "2. Filters"]
  tab.click(css(".name rect[fill='{Color.yellow.ink}']"))
  expect tab.value("Section name") == "Inlet"
}

test "a section keeps its own design intent, and can be reopened" {
  tab = inlet_and_filters()
  tab.type("Design intent", "Take out dust")
  tab.click("Mark as reviewed")
  tab.click("Next section")
  expect tab.value("Design intent") == ""
  tab.click("Previous section")
  expect tab.value("Design intent") == "Take out dust"
    and tab.texts(css(".pager .badge")) == ["Reviewed"]
  tab.press_in("Reopen section", "enter")
  expect tab.texts(css(".pager .badge")) == ["Not reviewed"]
}

test "a section's card says what's beyond each of its boundaries" {
  tab = inlet_and_filters()
  tab.type("Operates at (barg)", "70")
  toggle_boundaries(tab, ["HV-201"])
  expect tab.texts(css(".borders > *")) == [
    "FL-101",
    "1. Inlet, with no operating pressure recorded",
    "HV-201",
    "This section itself",
    "HV-205",
    "Unassigned pipe",
    "HV-206",
    "Unassigned pipe",
    "FL-301",
    "Unassigned pipe",
  ]
  tab.click("Previous section")
  expect tab.texts(css(".borders > *")) == ["FL-101", "2. Filters, at 70 barg"]
}
