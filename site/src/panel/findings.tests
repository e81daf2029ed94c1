import test_tabs { BrowserTab, css, open_tab }
import ../rules/by_hand
import ../rules/made_up
import ../steps {
  click_pipe, colored, enter, name_section, open_blank_review, open_review, open_section, rate,
  show_list, toggle_boundaries,
}

with test_tabs

// The chair has marked the inlet's shutdown valve, and overlooked the bypass round it.
fn overlooked_bypass() -> BrowserTab {
  tab = open_blank_review()
  toggle_boundaries(tab, ["ESD-101"])
  name_section(tab, "G-100.1", "Pipeline")
  name_section(tab, "G-100.5", "Station")
  tab
}

fn findings(tab: BrowserTab) -> List<Text> {
  tab.texts(css(".finding:not(.waiting) :is(strong, p)"))
}

test "an overlooked bypass is traced, reported and closed" {
  tab = overlooked_bypass()
  expect tab.is_disabled("Mark as reviewed")
  expect tab.attribute(css(".dashes"), "d")
    == "M55 190L115 190L155 190L155 270L205 270L255 270L255 190L292 190"
  tab.click("1 open bypass")
  expect findings(tab) == [
    "Inlet pressurizing bypass",
    "Joined through IJ-101 and HV-101, with no boundary on the way.",
  ]
  expect tab.texts(css(".urgent .swatch + span")) == ["Pipeline", "Station"]
  expect tab.count(css(".wash:not(.faded)")) == 5 and tab.count(css(".traced")) == 1

  tab.click("Mark a boundary at HV-101")
  expect tab.count(css(".dashes, .traced, .faded")) == 0
  expect colored(tab, :yellow) == ["G-100.1", "G-100.2", "G-100.3", "G-101.1"]
  expect findings(tab) == [
    "Inlet pressurizing bypass",
    "It has a boundary at HV-101, and joins these sections whenever it's in use.",
  ]
}

test "a lowest rating isn't the last word while its section is open to another" {
  tab = overlooked_bypass()
  tab.click("Previous section")
  enter(tab, "Rating of TP-100", "40")
  tab.click("Next section")
  expect tab.texts(css(".lowest p"))
    == ["It's open to 1. Pipeline, whose lowest rating is 40 barg."]
}

const open_to_outlet = "Operates at 70 barg, and is open to pipe rated 19.6 barg at ESD-601."

test "a section is warned of a weak valve two sections away" {
  tab = open_tab("/")
  toggle_boundaries(tab, ["FL-501"])
  open_section(tab, "Preheater")
  expect tab.texts(css(".lowest :is(strong, .danger)")) == ["85 barg", open_to_outlet]
  tab.click("Worksheet")
  expect tab.texts(css(".worksheet .danger > *")) == ["Warning", open_to_outlet]
}

// Each is a section's number and name, and then its warning.
fn warnings(tab: BrowserTab) -> List<Text> {
  show_list(tab, "Findings")
  tab.texts(css(".finding", showing: "Operates at"))
}

test "Findings has each section that's open to weaker pipe, until a boundary is marked" {
  set_time_limit(120s)
  own = "3 Meter runs Operates at 70 barg, above the 51 barg recorded for HV-308."
  tab = open_tab("/")
  expect warnings(tab) == [own, "5 Regulator inlet {open_to_outlet}"]
  expect tab.is_visible("Rated below operating pressure") and tab.is_visible("Findings 7")
  toggle_boundaries(tab, ["FL-501"])
  rate(tab, "PSV-601", "19.6")
  tied = open_to_outlet.replace("ESD-601", "ESD-601 and PSV-601")
  expect warnings(tab) == [own, "4 Preheater {tied}", "5 Regulator inlet {tied}"]
  toggle_boundaries(tab, ["HV-506"])
  expect warnings(tab) == [own]
}

test "a section's own weak fitting is a finding apart, and doesn't hide a stronger one beyond" {
  tab = open_tab("/")
  rate(tab, "HV-501", "10")
  expect warnings(tab)[1..] == [
    "5 Regulator inlet Operates at 70 barg, above the 10 barg recorded for HV-501.",
    "5 Regulator inlet {open_to_outlet}",
    "6 Low-pressure outlet Operates at 16 barg, and is open to pipe rated 10 barg at HV-501.",
  ]
  expect tab.is_visible("Findings 9")
}

test "two sections with only a junction between them can't be parted" {
  tab = open_blank_review()
  name_section(tab, "D-205.1", "Header")
  name_section(tab, "D-203.2", "Drain")
  show_list(tab, "Findings")
  expect findings(tab) == [
    "Missing boundary",
    "No valve or flange lies between the pipes where these were named, so remove one of them.",
  ]
}

test "an unassigned branch is listed until it's named and reviewed" {
  tab = open_blank_review()
  toggle_boundaries(tab, ["HV-801"])
  name_section(tab, "G-100.1", "Station")
  tab.click("Mark as reviewed")
  expect tab.is_visible("90 segments · 87 reviewed · 3 unassigned")
  tab.click("Inspect and pin")
  click_pipe(tab, "F-800.3")
  expect findings(tab) == ["Boiler fuel gas", "Unassigned: F-800.2–4"]
    and tab.is_visible("Findings 1")

  tab.click("Name as a section")
  expect tab.is_visible("90 segments · 87 reviewed · 0 unassigned")
  expect not tab.is_visible("Every pipe reviewed")
  tab.click("Mark as reviewed")
  expect tab.is_visible("Every pipe reviewed") and tab.is_visible("Findings 0")
}

test "a branch that joins a reviewed section is still unreviewed" {
  tab = open_blank_review()
  toggle_boundaries(tab, ["HV-308"])
  name_section(tab, "G-100.1", "Station")
  tab.click("Mark as reviewed")
  toggle_boundaries(tab, ["HV-308"])
  show_list(tab, "Findings")
  expect findings(tab) == ["Gas sample line", "Gained since its section was reviewed: G-305.2"]
  expect tab.is_visible("90 segments · 89 reviewed · 0 unassigned")
}

test "the page doesn't say that every pipe is reviewed until gained pipe has been seen" {
  all_clear = ["Every pipe reviewed", "None. Every pipe is in a section that has been reviewed."]
  tab = open_blank_review()
  toggle_boundaries(tab, ["HV-308"])
  name_section(tab, "G-100.1", "Station")
  tab.click("Mark as reviewed")
  toggle_boundaries(tab, ["HV-308"])
  show_list(tab, "Findings")
  for words in all_clear { expect not tab.is_visible(words) }

  show_list(tab, "Sections")
  tab.click("Mark as reviewed")
  show_list(tab, "Findings")
  for words in all_clear { expect tab.is_visible(words) }
}

test "a boundary that color has gone round is pointed out" {
  tab = open_blank_review()
  toggle_boundaries(tab, ["ESD-101"])
  name_section(tab, "G-100.1", "Pipeline")
  show_list(tab, "Findings")
  tab.click("Show ESD-101")
  expect findings(tab)
    == ["ESD-101", "Color has found a way round, so the same section is on both sides."]
  expect tab.attribute(css(".traced"), "d") == "M155 190L205 190M205 190L255 190"
  toggle_boundaries(tab, ["HV-101", "FL-301"])

  // All that's left is an unassigned branch on each side of FL-301.
  expect not tab.is_visible("Show ESD-101") and tab.is_visible("Findings 2")
}

test "the tab counts every finding that's listed, apart from bypasses and breaks that need nothing" {
  tab = open_review(each(made_up.varied(), by_hand.every_verdict()))
  show_list(tab, "Findings")
  listed = tab.texts(css(".finding:not(.waiting, :has(.verdict, .meets)) p"))
  others = listed.count(it => not it.starts_with("It has a boundary"))
  breaks = tab.texts(css(".verdict")).count(it => it is "Unprotected" | "Ratings missing")
  unchecked = tab.count(css(".finding .badge", text: "Not checked as a pressure break"))
  expect tab.is_visible("Findings {others + breaks + unchecked}")
}
