// A sign-off stands only for as long as the figures that the meeting accepted.
import json
import test_tabs { BrowserTab, css, open_tab, wait }
import ../example
import ../rules/pins { Rating }
import ../steps {
  click_fitting, enter, name_section, open_blank_review, open_file, open_section, operate_at,
  pin_concern, rate, saved_before_breaks, set_at, show_list, toggle_boundaries,
}

with test_tabs

const reviewed = "Reviewed"
const changed = "Changed since review"

fn statuses(tab: BrowserTab) -> List<Text> {
  show_list(tab, "Sections")
  tab.press("escape")
  tab.texts(css(".entry .badge"))
}

fn bar_has(tab: BrowserTab, count: Int) -> Bool {
  tab.texts(css(".coverage p")) == ["90 segments · {count} reviewed · 14 unassigned"]
}

test "a section isn't reviewed once a fitting is derated, until it's marked again" {
  set_time_limit(120s)
  tab = open_tab("/")
  rate(tab, "IJ-101", "20")
  expect statuses(tab)[..2] == [changed, reviewed] and bar_has(tab, 14)
  tab.reload()
  expect statuses(tab)[0] == changed
  tab.click("Save")
  other = open_tab("/", browser: "laptop")
  open_file(other, tab.downloads()[0].body)
  expect statuses(other)[0] == changed

  open_section(tab, "Station inlet")
  tab.click("Mark as reviewed")
  expect tab.is_visible("Operates at 70 barg, above the 20 barg recorded for IJ-101.")
  expect statuses(tab)[0] == reviewed and bar_has(tab, 21)
}

test "the card, the worksheet and Findings say what changed, which counts as one finding" {
  said = "Operating pressure went from 70 to 10 barg. IJ-101 went from 94 to 20 barg."
    + " Its pipe is now at risk from the unprotected break at FL-101."
  tab = open_tab("/")
  toggle_boundaries(tab, ["HV-506"])
  expect tab.is_visible("Findings 7")
  open_section(tab, "Station inlet")
  enter(tab, "Rating of IJ-101", "20")
  enter(tab, "Operates at (barg)", "10")

  // The other new finding is FL-101, which is now an unprotected break.
  expect tab.texts(css(".page .alert")) == [said] and tab.is_visible("Findings 9")
  tab.click("Worksheet")
  expect tab.texts(css(".worksheet .danger > *")) == [changed, said]
  tab.click("Close")
  show_list(tab, "Findings")
  expect tab.texts(css(".finding", showing: changed)) == ["{changed} {said} 1 Station inlet"]
}

test "only a rating below the section's old lowest or its operating pressure counts" {
  set_time_limit(120s)
  tab = open_tab("/")
  rate(tab, "ESD-101", "95")
  pin_concern(tab, "ESD-101", "High", "Slow to close")
  rate(tab, "HV-101", "")
  expect statuses(tab)[..2] == [reviewed, reviewed]
  rate(tab, "FL-101", "85")
  expect statuses(tab)[..2] == [changed, reviewed]
  rate(tab, "FL-101", "75")
  expect statuses(tab)[..2] == [changed, changed] and bar_has(tab, 0)
  rate(tab, "FL-101", "100")
  expect statuses(tab)[..2] == [reviewed, reviewed]
}

test "accepting one weak fitting doesn't accept another, or a new operating pressure" {
  set_time_limit(120s)
  tab = open_tab("/")
  open_section(tab, "Meter runs")
  tab.click("Mark as reviewed")
  expect bar_has(tab, 42)
  rate(tab, "NRV-301", "100")
  expect statuses(tab)[2] == reviewed
  rate(tab, "FT-301", "60")
  expect statuses(tab)[2] == changed and tab.is_visible("Lowest 51 barg · 8 unrated")
  open_section(tab, "Filters")
  enter(tab, "Operates at (barg)", "60")
  expect statuses(tab)[..3] == [reviewed, changed, changed] and bar_has(tab, 7)
}

test "the review isn't complete while a section has changed" {
  tab = open_blank_review()
  name_section(tab, "G-100.1", "Station")
  tab.click("Mark as reviewed")
  enter(tab, "Operates at (barg)", "70")
  expect not tab.is_visible("Every pipe reviewed")
  enter(tab, "Operates at (barg)", "")
  expect tab.is_visible("Every pipe reviewed")
}

test "a sign-off doesn't cover a rating from another tab that it hadn't shown" {
  tab = open_tab("/")
  open_section(tab, "Meter runs")
  var theirs = copy example.half_done
  theirs.rate("FT-301", Rating { pressure: 20, source: :nameplate })
  tab.store(:unsent, "review", json.encode(theirs), is_heard: false)
  tab.click("Mark as reviewed")
  expect tab.texts(css(".page .alert")) == ["FT-301 went from 100 to 20 barg."]
}

test "the button does what it said when it was pressed, though that records a half-typed figure" {
  set_time_limit(120s)
  (tab, has_mouse) = (open_tab("/"), each(true, false))
  open_section(tab, "Station inlet")
  expect type_and_press(tab, "60", "Reopen section", has_mouse) == ["Not reviewed"]
  expect type_and_press(tab, "50", "Mark as reviewed", has_mouse) == [reviewed]
  enter(tab, "Operates at (barg)", "40")
  expect type_and_press(tab, "50", "Mark as reviewed", has_mouse) == [reviewed]
}

fn type_and_press(tab: BrowserTab, figure: Str, button: Str, has_mouse: Bool) -> List<Text> {
  wait(1s)
  tab.type("Operates at (barg)", figure)
  if has_mouse { tab.click(button) } else { tab.tap(button) }
  tab.texts(css(".pager .badge"))
}

// Station inlet was reviewed, and IJ-101 was then rated 20.
const without_figures = `{"made_on":"a09a3800c9e19541","boundaries":["FL-101"],"sections":[{`
  + `"seed":"G-101.1","name":"Station inlet","color":"yellow","intent":"","operating_pressure":70.00,`
  + `"reviewed":["G-100.1","G-100.2","G-100.3","G-100.4","G-100.5","G-101.1","G-101.2"]}],`
  + `"ratings":{"IJ-101":{"pressure":20.00,"source":"unconfirmed"}},"concerns":[]}`

test "a sign-off that was saved without figures counts as marked with those that it holds" {
  set_time_limit(120s)
  tab = open_tab("/")
  match each("file", "browser", "earlier page") {
    "file" => open_file(tab, without_figures)
    "browser" => tab.store(:unsent, "review", without_figures)
    else => tab.store(:local, "review", without_figures)
  }

  expect statuses(tab) == [reviewed]
  rate(tab, "IJ-101", "15")
  expect statuses(tab) == [changed]
  tab.reload()
  open_section(tab, "Station inlet")
  expect tab.texts(css(".page .alert")) == ["IJ-101 went from 20 to 15 barg."]
}

test "the bar counts no pipe of a section that has an open bypass" {
  tab = open_tab("/")
  toggle_boundaries(tab, ["FL-101"])
  expect statuses(tab)[..2] == ["Open bypass", "Open bypass"] and bar_has(tab, 0)
  toggle_boundaries(tab, ["FL-101"])
  expect bar_has(tab, 21)
}

test "a section isn't reviewed while a break that it wasn't marked with puts it at risk" {
  set_time_limit(120s)
  tab = open_tab("/")
  toggle_boundaries(tab, ["HV-506"])
  set_at(tab, "PSV-601", "19")
  open_section(tab, "Low-pressure outlet")
  tab.click("Mark as reviewed")
  expect bar_has(tab, 37)
  set_at(tab, "PSV-601", "18")
  expect tab.texts(css(".pager .badge")) == [reviewed]
  set_at(tab, "PSV-601", "25")
  expect tab.texts(css(".pager .badge")) == [changed] and bar_has(tab, 21)
  expect tab.texts(css(".page .alert"))
    == ["Its pipe is now at risk from the unprotected breaks at PCV-502 and HV-506."]
  tab.click("Undo")
  expect tab.texts(css(".pager .badge")) == [reviewed]
  tab.click("Redo")
  tab.click("Mark as reviewed")
  expect tab.texts(css(".pager .badge")) == [reviewed]
  expect tab.texts(css(".verdict"))[..2] == ["Unprotected", "Unprotected"]

  // Accepting two breaks doesn't accept a third.
  set_at(tab, "SSV-501", "")
  expect tab.texts(css(".page .alert"))
    == ["Its pipe is now at risk from the unprotected break at PCV-501."]
}

test "a sign-off that was saved without breaks counts as marked with those that it had" {
  set_time_limit(120s)
  tab = open_tab("/")
  match each("file", "browser") {
    "file" => open_file(tab, saved_before_breaks)
    else => tab.store(:unsent, "review", saved_before_breaks)
  }

  expect statuses(tab)[5] == reviewed and tab.count(css(".fitting-target .set-point")) == 0
  show_list(tab, "Findings")
  expect tab.texts(css(".verdict")) == ["Unprotected", "Unprotected", "Unprotected"]
  set_at(tab, "PSV-601", "19")
  expect statuses(tab)[5] == reviewed
  tab.reload()
  expect statuses(tab)[5] == reviewed
  set_at(tab, "PSV-601", "")
  expect statuses(tab)[5] == reviewed
}

test "a sign-off doesn't cover a break that another tab has just left unprotected" {
  tab = open_tab("/")
  toggle_boundaries(tab, ["HV-506"])
  open_section(tab, "Low-pressure outlet")
  theirs = tab.stored(:unsent, "review")?.replace(`"SSV-501":18.00`, "")
  tab.store(:unsent, "review", theirs, is_heard: false)
  tab.click("Mark as reviewed")
  expect tab.texts(css(".page .alert"))
    == ["Its pipe is now at risk from the unprotected break at PCV-501."]
}

test "a rating that shuts off the relief valve undoes the sign-off beyond it, until that's undone" {
  set_time_limit(120s)
  tab = open_tab("/")
  toggle_boundaries(tab, ["HV-505"])
  set_at(tab, "PSV-601", "19")
  open_section(tab, "Low-pressure outlet")
  tab.click("Mark as reviewed")
  rate(tab, "HV-506", "19.6")
  expect tab.texts(css(".pager .badge")) == [changed] and tab.is_visible("Findings 7")
  expect tab.texts(css(".page .alert"))
    == ["Its pipe is now at risk from the unprotected break at HV-505."]
  tab.click("Undo")
  expect tab.texts(css(".pager .badge")) == [reviewed]
}

test "a section that has both grown and changed says only that it has grown" {
  set_time_limit(120s)
  tab = open_tab("/")
  operate_at(tab, "Filters", "75")
  toggle_boundaries(tab, ["HV-205"])
  expect tab.texts(css(".pager .badge")) == ["Grown since review"]
  expect tab.count(css(".page .alert")) == 0 and tab.has_text(css(".coverage p"), "· 21 reviewed")
  toggle_boundaries(tab, ["HV-205"])
  expect tab.texts(css(".pager .badge")) == [changed] and bar_has(tab, 7)
  expect tab.texts(css(".page .alert")) == ["Operating pressure went from 70 to 75 barg."]
}
