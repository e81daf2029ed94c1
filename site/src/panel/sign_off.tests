// A sign-off stands only for as long as the figures that the meeting accepted.
import test_tabs { BrowserTab, css, open_tab }
import ../steps { click_fitting, enter, show_list, toggle_boundaries }

with test_tabs

const reviewed = "Reviewed"
const changed = "Changed since review"

fn rate(tab: BrowserTab, tag: Str, figure: Str) {
  tab.click("Inspect and pin")
  click_fitting(tab, tag)
  enter(tab, "Rating (barg)", figure)
  tab.click("Back")
}

fn statuses(tab: BrowserTab) -> List<Text> {
  show_list(tab, "Sections")
  if tab.is_visible("All sections") { tab.click("All sections") }
  tab.texts(css(".entry .badge"))
}

fn bar_has(tab: BrowserTab, count: Int) -> Bool {
  tab.texts(css(".coverage p")) == ["90 segments · {count} reviewed · 14 unassigned"]
}

test "a section isn't reviewed once a fitting is derated" {
  tab = open_tab("/")
  rate(tab, "IJ-101", "20")
  expect statuses(tab)[..2] == [changed, reviewed] and bar_has(tab, 14)
}

test "the bar counts no pipe of a section that has an open bypass" {
  tab = open_tab("/")
  toggle_boundaries(tab, ["FL-101"])
  expect statuses(tab)[..2] == ["Open bypass", "Open bypass"] and bar_has(tab, 0)
  toggle_boundaries(tab, ["FL-101"])
  expect bar_has(tab, 21)
}
