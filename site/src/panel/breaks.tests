// Pressure breaks in the example, as the page shows them.
import test_tabs { BrowserTab, css, open_tab }
import ../diagram/paths
import ../steps {
  download_worksheets, enter, name_section, open_file, open_section, rate, set_aside, set_at,
  show_list, toggle_boundaries,
}
import ../worksheets/reading { Paper, segments_in }

with test_tabs

fn closed_example() -> BrowserTab {
  tab = open_tab("/")
  toggle_boundaries(tab, ["HV-506"])
  tab
}

fn name_at(tab: BrowserTab, seed: Str, name: Str, operating: Str) {
  name_section(tab, seed, name)
  enter(tab, "Operates at (barg)", operating)
}

// Each is a break's tag and its verdict.
fn verdicts_on_show(tab: BrowserTab) -> List<Text> {
  tab.texts(css(".finding:has(.verdict) :is(strong, .verdict)")).chunks(2).map(it => it.join(" "))
}

fn verdicts_in_findings(tab: BrowserTab) -> List<Text> {
  show_list(tab, "Findings")
  verdicts_on_show(tab)
}

fn figures(tab: BrowserTab) -> List<Text> { tab.texts(css(".finding:has(.verdict) p")) }
fn thrice(text: Str) -> List<Text> { List.filled(3, Text(text)) }

const by_slam_shut = "PCV-501 Protected by SSV-501 (set at 18 barg)"
const as_marked: List<Text> = ["PCV-502 Unprotected", "HV-506 Unprotected", by_slam_shut]
const outlet_figures = "High pressure 70 barg. Limit 19.6 barg at ESD-601. 13 unrated."

test "the regulators are breaks with an open bypass, and closing that makes a third" {
  tab = open_tab("/")
  expect verdicts_in_findings(tab) == ["PCV-501 Open bypass", "PCV-502 Open bypass"]
  expect tab.is_visible("Pressure breaks") and tab.is_visible("Findings 7")
  toggle_boundaries(tab, ["HV-506"])
  expect verdicts_in_findings(tab) == as_marked and tab.is_visible("Findings 7")
  expect figures(tab) == thrice(outlet_figures)
  expect tab.texts(css(".verdict + .chips")) == thrice("5 Regulator inlet to 6 Low-pressure outlet")
}

test "Show traces the pipe at risk from one break, for as long as that's a break" {
  set_time_limit(120s)
  at_risk = segments_in("G-501.4–5, G-502.5–7, G-503.3, G-600.1–7, G-601.1, O-602.3, F-800.1–4")
  tab = closed_example()
  show_list(tab, "Findings")
  for tag in ["PCV-502", "HV-506"] {
    tab.click("Show {tag}")
    expect at_risk.size == 19 and tab.attribute(css(".traced"), "d") == paths.of_segments(at_risk)
    expect tab.texts(css("#traced-finding strong")) == [tag]
  }

  toggle_boundaries(tab, ["PCV-801"])
  expect tab.attribute(css(".traced"), "d") == paths.of_segments(at_risk[..17])
  toggle_boundaries(tab, ["HV-506"])
  expect tab.count(css(".traced")) == 0
}

test "a valve protects a break if it's set at or below the limit" {
  set_time_limit(120s)
  tab = closed_example()
  set_at(tab, "SSV-502", "19.6")
  with_two: List<Text> = [
    "HV-506 Unprotected",
    by_slam_shut,
    "PCV-502 Protected by SSV-502 (set at 19.6 barg)",
  ]
  expect verdicts_in_findings(tab) == with_two
  set_at(tab, "PSV-601", "19.61")
  expect verdicts_in_findings(tab) == with_two

  set_at(tab, "PSV-601", "19")
  expect_all_protected(tab)
  tab.reload()
  expect_all_protected(tab)
  tab.click("Save")
  other = open_tab("/", browser: "laptop")
  open_file(other, tab.downloads()[0].body)
  expect_all_protected(other)
}

fn expect_all_protected(tab: BrowserTab) {
  relief = "PSV-601 (set at 19 barg)"
  expect verdicts_in_findings(tab) == [
    "{by_slam_shut} and {relief}",
    "PCV-502 Protected by SSV-502 (set at 19.6 barg) and {relief}",
    "HV-506 Protected by {relief}",
  ]
  expect tab.is_visible("Findings 5")
  show_list(tab, "Sections")
  expect tab.texts(css(".entry small"))[5] == "Lowest 19.6 barg · 10 unrated"
}

test "a relief valve doesn't protect a break from behind a closed valve that's too weak" {
  set_time_limit(120s)
  relief = "PSV-601 (set at 19 barg)"
  regulators: List<Text> = ["{by_slam_shut} and {relief}", "PCV-502 Protected by {relief}"]
  all_protected = regulators + ["HV-505 Protected by {relief}"]
  tab = open_tab("/")
  toggle_boundaries(tab, ["HV-505"])
  set_at(tab, "PSV-601", "19")
  expect verdicts_in_findings(tab) == all_protected and tab.is_visible("Findings 5")
  rate(tab, "HV-506", "19.6")
  expect verdicts_in_findings(tab)[0] == "HV-505 Unprotected"
  expect verdicts_in_findings(tab)[1..] == regulators and tab.is_visible("Findings 6")
  expect figures(tab)
    == thrice("High pressure 70 barg. Limit 19.6 barg at HV-506 and ESD-601. 13 unrated.")
  rate(tab, "HV-506", "70")
  expect verdicts_in_findings(tab) == all_protected and tab.is_visible("Findings 5")
}

test "unassigned pipe is at risk too, as far as a boundary that holds the gas back" {
  set_time_limit(120s)
  tab = closed_example()
  rate(tab, "TK-601", "2")
  expect verdicts_in_findings(tab) == as_marked and figures(tab) == thrice(outlet_figures)
  rate(tab, "FT-801", "10")
  expect verdicts_in_findings(tab)
    == ["PCV-501 Unprotected", "PCV-502 Unprotected", "HV-506 Unprotected"]
  expect figures(tab) == thrice("High pressure 70 barg. Limit 10 barg at FT-801. 12 unrated.")
  toggle_boundaries(tab, ["PCV-801"])
  expect verdicts_in_findings(tab) == as_marked
    and figures(tab) == thrice(outlet_figures.replace("13", "11"))
}

test "a break is shown for its high section, and for each that has pipe at risk" {
  set_time_limit(120s)
  tab = closed_example()
  toggle_boundaries(tab, ["FL-601"])
  name_at(tab, "G-600.5", "Town feed", "16")
  open_section(tab, "Low-pressure outlet")
  for tag in ["HV-502", "HV-504", "PCV-502", "HV-506", "FL-601"] {
    enter(tab, "Rating of {tag}", "100")
  }

  expect tab.texts(css(".lowest strong")) == ["100 barg"]
  expect verdicts_in_findings(tab) == as_marked
    and figures(tab) == thrice(outlet_figures.replace("13", "8"))
  for name in ["Regulator inlet", "Low-pressure outlet", "Town feed", "Preheater"] {
    open_section(tab, name)
    expect verdicts_on_show(tab) == if name == "Preheater" { [] } else { as_marked }
  }

  tab.click("Worksheets")
  sheets = download_worksheets(tab, 7).map(file => Paper(file.text()))
  expect sheets
      .filter(it => it.tables["Pressure breaks"].any(row => row[0] == "HV-506"))
      .map(it => it.one("Section"))
    == ["5. Regulator inlet", "6. Low-pressure outlet", "7. Town feed"]
}

test "a drain is a break once it has an operating pressure, and its ratings decide the verdict" {
  set_time_limit(120s)
  tab = closed_example()
  name_section(tab, "D-205.1", "Drains")
  expect verdicts_in_findings(tab) == as_marked and tab.is_visible("Findings 7")
  expect said_unchecked(tab) == ["No operating pressure in Drains"]
  open_section(tab, "Drains")
  enter(tab, "Operates at (barg)", "1")
  expect figures(tab) == List.filled(
    2,
    Text("High pressure 70 barg. Limit 102 barg at HV-205 and HV-206. 1 unrated."),
  )
  for (rating, verdict, count) in [
    ("", "Ratings missing", 8), ("70", "Fully rated", 6), ("10", "Unprotected", 8),
  ] {
    enter(tab, "Rating of TK-201", rating)
    expect verdicts_on_show(tab) == ["HV-205 {verdict}", "HV-206 {verdict}"]
    expect tab.is_visible("Findings {count}")
    open_section(tab, "Filters")
    expect tab.texts(css(".pager .badge")) == ["Reviewed"]
    open_section(tab, "Drains")
  }
}

test "the vent stack protects its header, and a relief valve doesn't protect its own outlet" {
  set_time_limit(120s)
  tab = closed_example()
  name_at(tab, "V-700.1", "Vent", "0.1")
  rate(tab, "FL-701", "10")
  set_at(tab, "PSV-601", "5")
  open_section(tab, "Vent")
  expect verdicts_on_show(tab)
    == ["PSV-601", "HV-306", "HV-307"].map(tag => "{tag} Protected by VS-701")
  expect figures(tab)
    == [16, 70, 70].map(high => "High pressure {high} barg. Limit 10 barg at FL-701. 4 unrated.")
}

fn flagged(tab: BrowserTab) -> List<Text> { tab.texts(css(".entry:has(.flag) :is(strong, .flag)")) }

test "the list flags each section that has a warning, or pipe at risk from an unprotected break" {
  set_time_limit(120s)
  warned = "Operates above a rating"
  tab = open_tab("/")
  expect flagged(tab) == ["Meter runs", warned, "Regulator inlet", warned]
  toggle_boundaries(tab, ["HV-506"])
  expect flagged(tab) == [
    "Meter runs",
    warned,
    "Low-pressure outlet",
    "At risk from the unprotected breaks at PCV-502 and HV-506",
  ]
  set_at(tab, "PSV-601", "19")
  expect flagged(tab) == ["Meter runs", warned]
}

test "just the unprotected breaks stand out on the drawing, and the legend says why" {
  tab = open_tab("/")
  expect tab.count(css(".fitting-target .unprotected")) == 0
  toggle_boundaries(tab, ["HV-506"])
  expect tab.texts(css(".fitting-target:has(.unprotected) .tag")) == ["PCV-502", "HV-506"]
  expect tab.texts(css(".legend g:has(.unprotected) + text")) == ["Unprotected break"]
}

const unchecked = "Not checked as a pressure break"

// The titles of the findings on show that say so.
fn said_unchecked(tab: BrowserTab) -> List<Text> {
  expect tab.count(css(".badge", text: unchecked)) <= 1
  if not tab.is_visible(unchecked) { return [] }
  tab.texts(css(".finding:has(.badge.warning):not(:has(.verdict)) strong"))
}

test "a bypass that has no break on it says so on the cards and worksheets of both its sections" {
  set_time_limit(120s)
  tab = closed_example()
  toggle_boundaries(tab, ["HV-505"])
  for name in ["Regulator inlet", "Low-pressure outlet", "Preheater"] {
    open_section(tab, name)
    expect said_unchecked(tab) == if name == "Preheater" { [] } else { ["Regulator bypass"] }
  }

  tab.click("Worksheets")
  expect download_worksheets(tab, 6).filter(it => it.text().contains(unchecked)).map(it => it.name)
    == ["Worksheet 5. Regulator inlet.csv", "Worksheet 6. Low-pressure outlet.csv"]
  expect tab.count(css(".worksheet td", showing: unchecked)) == 2
}

test "such a bypass is one finding, until the spool between its valves has a pressure" {
  set_time_limit(120s)
  tab = closed_example()
  expect verdicts_in_findings(tab) == as_marked and said_unchecked(tab).is_empty()
  toggle_boundaries(tab, ["HV-505"])
  expect said_unchecked(tab) == ["Regulator bypass"] and tab.is_visible("Findings 8")

  set_aside(tab, "Regulator bypass", "Vendor")
  expect said_unchecked(tab) == ["Regulator bypass"] and tab.is_visible("Findings 7")
  tab.click("Undo")

  name_section(tab, "G-503.2", "Spool")
  show_list(tab, "Findings")
  expect said_unchecked(tab) == ["Regulator bypass"] and tab.is_visible("Findings 7")

  open_section(tab, "Spool")
  enter(tab, "Operates at (barg)", "70")
  expect verdicts_in_findings(tab) == as_marked and said_unchecked(tab).is_empty()
  expect tab.is_visible("Findings 7")
}
