// Setting the example's branches aside, as the page shows it.
import json
import test_tabs { BrowserTab, css, open_tab }
import ../diagram/paths
import ../example
import ../meeting
import ../rules/survey { Survey }
import ../steps {
  click_fitting, click_pipe, download_worksheets, enter, name_section, open_blank_review, open_file,
  open_section, pin_concern, rate, saved_before_breaks, set_aside, show_list, toggle_boundaries,
}
import ../worksheets/reading { Paper, segments_in }

with test_tabs

const vendor = "Vendor package, see OD-114"
const as_it_opens = "90 segments · 21 reviewed · 14 unassigned"
const without_skid = "90 segments · 21 reviewed · 12 unassigned · 2 out of scope"

fn skid_set_aside() -> BrowserTab {
  tab = open_tab("/")
  set_aside(tab, "Odorant injection", vendor)
  tab
}

fn unassigned(tab: BrowserTab) -> List<Text> {
  tab.texts(css(".finding p", showing: "Unassigned: "))
}

// Each branch's name, pipe and reason.
fn asides_in_findings(tab: BrowserTab) -> List<Text> {
  show_list(tab, "Findings")
  tab.texts(css(".finding:has(.reason) :is(strong, p)"))
}

test "a branch that's set aside is no finding, and is listed last with its reason" {
  set_time_limit(120s)
  tab = skid_set_aside()
  expect tab.is_visible("Findings 6") and tab.is_visible(without_skid)
  expect unassigned(tab) == [
    "Unassigned: D-203.2, D-204.2, D-205.1",
    "Unassigned: G-601.2, V-701.2, V-702.2, V-700.1–3",
    "Unassigned: F-800.2–4",
  ]
  expect asides_in_findings(tab) == ["Odorant injection", "O-602.1–2", vendor]
  tab.click("Show Odorant injection")
  expect tab.attribute(css(".traced"), "d") == paths.of_segments(segments_in("O-602.1–2"))

  toggle_boundaries(tab, ["HV-506"])
  expect tab.texts(css(".page h3")).reversed()[..2]
    == ["Out of scope", "Bypasses across a boundary"]
}

test "just the pipe that's out of scope is grayed out, and the legend says why" {
  set_time_limit(120s)
  tab = skid_set_aside()
  expect tab.count(css(".pipe.grayed:not(.legend *)")) == 2
  for segment in segments_in("O-602.1–2") {
    expect tab.count(css(".pipe.grayed[d='{paths.of_segment(segment)}']")) == 1
  }

  expect tab.texts(css(".grayed .tag")) == ["TK-601", "HV-601"]
  expect tab.texts(css(".legend .grayed + text")) == ["Out of scope"]
  expect tab.attribute("Pipe O-602.1", "aria-description")
    == "Odorant injection, O-602.1 (out of scope)"
  set_aside(tab, "Filter A drain and 2 more lines", "Drains study")
  expect tab.count(css(".junction.grayed")) == 1
  for _ in 0..2 { tab.click("Undo") }
  expect tab.count(css(".grayed")) == 0 and not tab.has_text(css(".diagram"), "scope")
}

test "a blank reason is refused, and cancelling changes nothing" {
  set_time_limit(120s)
  tab = open_tab("/")
  set_aside(tab, "Odorant injection", "   ")
  expect tab.is_visible("Give a reason, of up to 200 characters.")
  tab.type("Reason", "Vendor")
  if each(true, false) { tab.click("Cancel") } else { tab.press("escape") }
  expect tab.is_visible("Findings 7") and tab.is_visible(as_it_opens) and tab.is_disabled("Undo")
  tab.click("Set aside Boiler fuel gas")
  expect tab.value("Reason") == "" and tab.attribute("Reason", "maxlength") == "200"
}

const boiler_study = `Boiler study, "rev B"`

fn expect_both_on_every_sheet(tab: BrowserTab) {
  rows: List<List<Text>> = [
    ["Odorant injection", "O-602.1–2", vendor],
    ["Boiler fuel gas", "F-800.2–4", boiler_study],
  ]
  expect asides_in_findings(tab) == rows[0] + rows[1] and tab.is_visible("Findings 5")
  expect tab.is_visible("90 segments · 21 reviewed · 9 unassigned · 5 out of scope")
  tab.click("Worksheets")
  expect download_worksheets(tab, 6).map(it => Paper(it.text()).tables["Out of scope"])
    == List.filled(6, rows)
  expect tab.texts(css(".worksheet h3:last-of-type")) == List.filled(6, Text("Out of scope"))
  expect tab.texts(css(".worksheet h3:last-of-type + .listing td"))
    == List.filled(6, rows[0] + rows[1]).flat_map(it => it)
  tab.click("Close")
}

test "every worksheet has each branch's reason, after a reload and in a saved file too" {
  set_time_limit(120s)
  tab = skid_set_aside()
  set_aside(tab, "Boiler fuel gas", boiler_study)
  tab.click("Save")
  expect_both_on_every_sheet(tab)
  tab.reload()
  expect_both_on_every_sheet(tab)
  other = open_tab("/", browser: "laptop")
  open_file(other, tab.downloads()[0].body)
  expect_both_on_every_sheet(other)
}

test "the longest reason fits in Findings and on a worksheet, even as one word" {
  set_time_limit(120s)
  tab = open_tab("/")
  set_aside(tab, "Odorant injection", "W".repeat(200))
  expect asides_in_findings(tab)[2] == "W".repeat(200)
    and not tab.overflows_horizontally(css(".page"))
  tab.click("Worksheets")
  tab.type("Sections to export", "2. Filters")
  expect not tab.overflows_horizontally(css(".listing", showing: "O-602.1–2"))
}

test "bringing a branch back leaves the example as it was, and both changes can be undone" {
  set_time_limit(120s)
  tab = open_tab("/")
  tab.click("Worksheets")
  examples_own = download_worksheets(tab, 6).map(it => it.text())
  expect not examples_own.any(it => it.contains("scope"))
  expect tab.count(css(".worksheet", showing: "scope")) == 0
  tab.click("Close")

  set_aside(tab, "Odorant injection", vendor)
  tab.click("Bring back Odorant injection")
  expect tab.is_visible("Findings 7") and tab.is_visible(as_it_opens)
  expect tab.stored(:unsent, "review") == json.encode(example.half_done)
  tab.click("Worksheets")
  expect download_worksheets(tab, 6).map(it => it.text()) == examples_own
  tab.click("Close")

  tab.click("Undo")
  expect asides_in_findings(tab) == ["Odorant injection", "O-602.1–2", vendor]
  tab.click("Undo")
  expect asides_in_findings(tab).is_empty() and unassigned(tab).has("Unassigned: O-602.1–2")
}

// The title of each table of pins that have no section, and then its tags.
fn loose_pins(paper: Paper) -> List<Text> {
  titles = paper.tables.keys().filter(it => it.contains(" on "))
  titles.flat_map(title => [title] + paper.tables[title].map(row => row[0]))
}

fn expect_on_every_sheet(tab: BrowserTab, pins: List<Text>) {
  tab.click("Worksheets")
  expect download_worksheets(tab, 6).map(it => loose_pins(Paper(it.text()))) == List.filled(6, pins)
  expect tab.texts(css("h3:has(+ [data-title*=' on ']), [data-title*=' on '] td:first-child"))
    == List.filled(6, pins).flat_map(it => it)
}

test "pins that are out of scope have headings of their own, until their branch is brought back" {
  set_time_limit(120s)
  tab = skid_set_aside()
  rate(tab, "TK-601", "20")
  pin_concern(tab, "HV-601", "High", "Stiff")
  expect tab.texts(css(".chips")) == ["It's out of scope."]
  pin_concern(tab, "TK-201", "Low", "Rusty")
  expect tab.texts(css(".chips")) == ["It isn't in any section yet."]
  click_fitting(tab, "NRV-601")
  expect tab.texts(css(".chips")) == ["6 Low-pressure outlet"]
  expect_on_every_sheet(tab, [
    "Concerns on unassigned pipe", "TK-201", "Concerns on pipe that's out of scope", "HV-601",
    "Ratings on pipe that's out of scope", "TK-601",
  ])
  tab.click("Close")

  tab.click("Back")
  tab.click("Bring back Odorant injection")
  expect_on_every_sheet(tab, [
    "Concerns on unassigned pipe",
    "HV-601",
    "TK-201",
    "Ratings on unassigned pipe",
    "TK-601",
  ])
  expect tab.count(css(".worksheet", showing: "scope")) == 0
  expect not download_worksheets(tab, 6).any(it => it.text().contains("scope"))
}

test "a fitting that also touches unassigned pipe isn't out of scope" {
  set_time_limit(120s)
  tab = open_tab("/")
  toggle_boundaries(tab, ["PCV-801"])
  pin_concern(tab, "PCV-801", "Low", "Hunts")
  var review = meeting.read(tab.stored(:unsent, "review") else "") else panic("it was saved")
  expect review.set_aside(alder_fen, segments_in("F-800.3–4"), "Boiler study")
  tab.store(:unsent, "review", json.encode(review))
  expect tab.is_visible("90 segments · 21 reviewed · 12 unassigned · 2 out of scope")
  expect tab.texts(css(".chips")) == ["It isn't in any section yet."]
  expect_on_every_sheet(tab, ["Concerns on unassigned pipe", "PCV-801"])
}

test "once all other pipe is reviewed, the page says so of the pipe in scope" {
  set_time_limit(120s)
  all_clear = [
    "Every pipe in scope reviewed",
    "None. Every pipe in scope is in a section that has been reviewed.",
  ]
  tab = open_tab("/")
  toggle_boundaries(tab, ["HV-506"])
  for name in ["Meter runs", "Preheater", "Regulator inlet", "Low-pressure outlet"] {
    open_section(tab, name)
    tab.click("Mark as reviewed")
  }

  for name in [
    "Filter A drain and 2 more lines",
    "Vent header and 3 more lines",
    "Odorant injection",
    "Boiler fuel gas",
  ] {
    expect not tab.is_visible(all_clear[0])
    set_aside(tab, name, "Another review")
  }

  expect tab.is_visible("90 segments · 76 reviewed · 0 unassigned · 14 out of scope")
  expect all_clear.all(words => tab.is_visible(words)) and not tab.is_visible("Every pipe reviewed")
  expect tab.is_visible("Findings 3")

  open_section(tab, "Preheater")
  tab.click("Reopen section")
  show_list(tab, "Findings")
  expect tab.is_visible("90 segments · 68 reviewed · 0 unassigned · 14 out of scope")
  expect not all_clear.any(words => tab.is_visible(words))
}

test "nothing can be set aside until a section is named" {
  tab = open_blank_review()
  toggle_boundaries(tab, ["NRV-601"])
  show_list(tab, "Findings")
  expect unassigned(tab).size == 2 and tab.count(css("button", text: "Set aside")) == 0
  name_section(tab, "G-100.1", "Station")
  show_list(tab, "Findings")
  expect tab.count(css("button", text: "Set aside")) == 1
}

test "a file from before there was a scope has nothing set aside, and keeps its statuses" {
  var saved = json.encode(example.half_done)
  expect saved.contains(`,"exclusions":[]`)
  (file, last): (Text, Text) =
    each((saved.replace(`,"exclusions":[]`, ""), "Open bypass"), (saved_before_breaks, "Reviewed"))
  tab = open_blank_review()
  open_file(tab, file.bytes)
  statuses = tab.texts(css(".entry .badge"))
  expect statuses[..4] == ["Reviewed", "Reviewed", "Not reviewed", "Not reviewed"]
  expect statuses[5] == last
  expect asides_in_findings(tab).is_empty() and not tab.has_text(css(".coverage"), "scope")
}

test "color that runs into a branch brings it into scope, for as long as it's there" {
  set_time_limit(120s)
  tab = skid_set_aside()
  toggle_boundaries(tab, ["HV-601", "NRV-601"])
  expect asides_in_findings(tab) == ["Odorant injection", "O-602.1", vendor]
  toggle_boundaries(tab, ["HV-601"])
  expect asides_in_findings(tab).is_empty()
    and tab.is_visible("90 segments · 21 reviewed · 12 unassigned")
  toggle_boundaries(tab, ["NRV-601"])
  expect asides_in_findings(tab) == ["Odorant injection", "O-602.1–2", vendor]
}

test "a click on pipe that's out of scope shows its reason" {
  tab = skid_set_aside()
  show_list(tab, "Sections")
  click_pipe(tab, "O-602.1")
  expect tab.texts(css("#traced-finding .reason")) == [vendor]
}

test "a branch isn't set aside if another tab has just named it, or given it a reason" {
  var theirs = example.half_done
  if each(true, false) {
    theirs.add_section("O-602.1", "Odorant")
  } else {
    expect theirs.set_aside(alder_fen, Survey(alder_fen, theirs).unassigned[2], "Theirs")
  }

  tab = open_tab("/")
  show_list(tab, "Findings")
  tab.click("Set aside Odorant injection")
  tab.store(:unsent, "review", json.encode(theirs), is_heard: false)
  enter(tab, "Reason", "Ours")
  expect tab.is_visible("That branch has changed in another tab, so it wasn't set aside.")
  expect tab.stored(:unsent, "review") == json.encode(theirs)
}

test "a half-written reason outlasts a change of layout, and the browser asks before a reload" {
  tab = open_tab("/")
  show_list(tab, "Findings")
  tab.click("Set aside Odorant injection")
  tab.type("Reason", "Vend")
  tab.resize(800, 1280)
  expect tab.value("Reason") == "Vend"
  tab.reload()
  expect tab.browser_messages() == ["Leave site?"]
}
