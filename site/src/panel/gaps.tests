// Pipe that has no operating pressure, in the example, as the page shows it.
import test_tabs { BrowserTab, css, open_tab }
import ../steps { enter, open_section, show_list, toggle_boundaries }

with test_tabs

const unchecked = "Not checked as a pressure break"

fn operate_at(tab: BrowserTab, section: Str, figure: Str) {
  open_section(tab, section)
  enter(tab, "Operates at (barg)", figure)
}

test "clearing a pressure doesn't take its breaks out of Findings with nothing said" {
  tab = open_tab("/")
  toggle_boundaries(tab, ["HV-506"])
  operate_at(tab, "Regulator inlet", "")
  show_list(tab, "Findings")
  expect tab.count(css(".verdict")) == 0
  expect tab.is_visible(unchecked) and tab.is_visible("Findings 6")
}
