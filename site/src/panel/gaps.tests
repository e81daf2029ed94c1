// Pipe that has no operating pressure, in the example, as the page shows it.
import test_tabs { BrowserTab, css, open_tab }
import ../diagram/paths
import ../example
import ../steps {
  download_worksheets, enter, name_section, open_section, operate_at, set_aside, show_list,
  toggle_boundaries,
}
import ../worksheets/reading { Paper, segments_in }

with test_tabs

const unchecked = "Not checked as a pressure break"

test "clearing a pressure doesn't take its breaks out of Findings with nothing said" {
  tab = open_tab("/")
  toggle_boundaries(tab, ["HV-506"])
  operate_at(tab, "Regulator inlet", "")
  show_list(tab, "Findings")
  expect tab.count(css(".verdict")) == 0
  expect tab.is_visible(unchecked) and tab.is_visible("Findings 6")
}

// Each gap's title, verdict, segments and what it meets.
fn gaps_on_show(tab: BrowserTab) -> List<Text> {
  tab.texts(css(".finding:has(.meets) :is(strong, .badge, p)"))
}

fn gaps_in_findings(tab: BrowserTab) -> List<Text> {
  show_list(tab, "Findings")
  gaps_on_show(tab)
}

test "the vent header is no finding, and a spool on a bypass that says so isn't listed again" {
  set_time_limit(120s)
  tab = open_tab("/")
  expect gaps_in_findings(tab).is_empty()
    and not tab.is_visible(unchecked)
    and tab.is_visible("Findings 7")
  toggle_boundaries(tab, ["HV-505", "HV-506"])
  expect gaps_in_findings(tab).is_empty() and tab.is_visible("Findings 8")
  expect tab.count(css(".badge", text: unchecked)) == 1
  name_section(tab, "G-503.2", "Spool")
  expect gaps_on_show(tab).is_empty()
  expect gaps_in_findings(tab).is_empty() and tab.is_visible("Findings 7")
}

test "a gap is on the cards and worksheets of just the sections that it meets or includes" {
  set_time_limit(120s)
  pipe = "G-500.2, G-501.1–3, G-502.1–4, G-503.1–2"
  met = "4. Preheater at 70 barg and 6. Low-pressure outlet at 16 barg"
  gap: List<Text> = ["No operating pressure in Regulator inlet", unchecked, pipe, "It meets {met}."]
  tab = open_tab("/")
  toggle_boundaries(tab, ["HV-506"])
  operate_at(tab, "Regulator inlet", "")
  expect gaps_in_findings(tab) == gap and segments_in(pipe).size == 10
  expect tab.texts(css(".finding:has(.meets) .swatch")) == ["4", "5", "6"]
  for position, section in example.half_done.sections {
    open_section(tab, section.name)
    expect gaps_on_show(tab) == if position < 3 { [] } else { gap }
  }

  row: List<Text> = ["Regulator inlet", pipe, met]
  tab.click("Worksheets")
  expect download_worksheets(tab, 6).map(it => Paper(it.text()).tables.get(unchecked) else [])
    == [[], [], [], [row], [row], [row]]
  table = "[data-title='{unchecked}']"
  expect tab.texts(css(".worksheet:has({table}) h2"))
    == ["4. Preheater", "5. Regulator inlet", "6. Low-pressure outlet"]
  expect tab.texts(css("{table} td")) == row + row + row
}

test "a gap that includes named pipe needs only one pressure, and stops at the relief valve" {
  pipe = "G-501.4–5, G-502.5–7, G-503.3, G-600.1–7, G-601.1, O-602.1–3, F-800.1–4"
  tab = open_tab("/")
  toggle_boundaries(tab, ["HV-506"])
  operate_at(tab, "Low-pressure outlet", "")
  expect gaps_in_findings(tab)[2..] == [pipe, "It meets 5. Regulator inlet at 70 barg."]
  expect segments_in(pipe).size == 21 and tab.is_visible("Findings 6")
}

test "a spool between two pressures is a gap until it has one, even if it's set aside" {
  set_time_limit(120s)
  met = "It meets 5. Regulator inlet at 70 barg and 6. Low-pressure outlet at 16 barg."
  gap: List<Text> = ["No operating pressure in Regulator stream B", unchecked, "G-502.5", met]
  tab = open_tab("/")
  toggle_boundaries(tab, ["HV-506", "HV-504"])
  expect gaps_in_findings(tab) == gap and tab.is_visible("Findings 8")
  set_aside(tab, "Regulator stream B", "Vendor")
  expect gaps_in_findings(tab) == gap and tab.is_visible("Findings 7")
  name_section(tab, "G-502.5", "Spool")
  enter(tab, "Operates at (barg)", "70")
  expect gaps_in_findings(tab).is_empty() and tab.is_visible("Findings 7")
  expect tab.texts(css(".finding:has([aria-label='Show HV-504']) .verdict")) == ["Unprotected"]
}

test "Show traces a gap apart from the branch that has the same pipe, for as long as it's a gap" {
  set_time_limit(120s)
  title = "No operating pressure in Regulator stream B"
  tab = open_tab("/")
  toggle_boundaries(tab, ["HV-506", "HV-504"])
  show_list(tab, "Findings")
  tab.click("Show {title}")
  expect tab.attribute(css(".traced"), "d") == paths.of_segments(segments_in("G-502.5"))
  expect tab.texts(css("#traced-finding strong")) == [title]
  toggle_boundaries(tab, ["HV-504"])
  expect tab.count(css(".traced")) == 0
}

test "a gap changes no status" {
  tab = open_tab("/")
  operate_at(tab, "Meter runs", "")
  open_section(tab, "Filters")
  expect gaps_on_show(tab)[0] == "No operating pressure in Meter runs"
  expect tab.texts(css(".pager .badge")) == ["Reviewed"]
}

test "two sections side by side that have no pressure are one gap" {
  set_time_limit(120s)
  tab = open_tab("/")
  toggle_boundaries(tab, ["HV-506"])
  for name in ["Preheater", "Regulator inlet"] { operate_at(tab, name, "") }
  [title, _, pipe, meets] = gaps_in_findings(tab) else panic("there's one gap")
  expect title == "No operating pressure in Preheater and Regulator inlet"
  expect meets == "It meets 3. Meter runs at 70 barg and 6. Low-pressure outlet at 16 barg."
  expect segments_in(pipe).size == 18 and tab.is_visible("Findings 6")
}

test "a gap runs on through a relief valve that isn't a boundary" {
  set_time_limit(120s)
  tab = open_tab("/")
  toggle_boundaries(tab, ["HV-506", "PSV-601"])
  operate_at(tab, "Low-pressure outlet", "")
  [_, _, pipe, meets] = gaps_in_findings(tab) else panic("there's one gap")
  expect meets == "It meets 3. Meter runs at 70 barg and 5. Regulator inlet at 70 barg."
  expect segments_in("V-700.1–3").all(it => segments_in(pipe).has(it))
  expect segments_in(pipe).size == 27 and tab.is_visible("Findings 5")
}
