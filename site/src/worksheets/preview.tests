import test_tabs { BrowserTab, css, open_tab }
import ../example
import ../rules/made_up
import ../rules/station { alder_fen }
import ../rules/survey { Survey }
import ../steps {
  click_pipe, download_worksheets, name_section, open_blank_review, open_review, open_section,
  pin_concern, rate, set_aside, set_at, toggle_boundaries,
}
import ./reading { Paper }

with test_tabs

// The lines of the first of the files.
fn download_lines(tab: BrowserTab, count: Int) -> List<Text> {
  file = download_worksheets(tab, count)[0].text()
  text = file.strip_prefix("\u{feff}") else panic("the file begins with a byte-order mark")
  text.lines().map(line => Text(line))
}

test "a section's file has its extent, its lowest rating, its concerns and its fittings" {
  tab = open_tab("/")
  click_pipe(tab, "G-101.1")
  tab.click("Worksheet")
  expect download_lines(tab, 1) == [
    "Section,1. Station inlet",
    "Drawing,AF-PID-001 Alder Fen metering station",
    "Status,Reviewed",
    `Design intent,"Take gas from the pipeline, and shut it off in an emergency."`,
    "Operates at,70 barg",
    "Lowest rating,94 barg at IJ-101",
    `Pipe segments,"G-100.1–5, G-101.1–2"`,
    `"Unassigned in station","Filter A drain and 2 more lines (D-203.2, D-204.2, D-205.1); Vent header and 3 more lines (G-601.2, V-701.2, V-702.2, V-700.1–3); Odorant injection (O-602.1–2); Boiler fuel gas (F-800.2–4)"`,
    "Relief capacity,Not checked. A relief valve or vent that protects a break may be too small for the flow.",
    ",",
    "Bypasses,None",
    ",",
    "Pressure breaks,None",
    ",",
    "Concerns,",
    "Tag,Severity,Concern,Action by,State",
    "ESD-101,Medium,Confirm that it closes on loss of actuator gas.,Ines,Closed",
    ",",
    "Fittings,",
    "Tag,Service,Rating (barg),Taken from,Notes",
    "TP-100,From the pipeline,100,Datasheet,",
    "IJ-101,Inlet joint,94,Test certificate,Lowest",
    "ESD-101,Inlet shutdown,102,Nameplate,",
    "FL-101,Filter skid inlet,100,Datasheet,Boundary",
    "HV-101,Pressurizing valve,102,Nameplate,",
    ",",
    "Boundaries,",
    "Tag,Beyond it",
    `FL-101,"2. Filters, at 70 barg"`,
  ]
}

test "there's a worksheet and a file for each section" {
  tab = open_tab("/")
  tab.click("Worksheets")
  titles: List<Text> = [
    "1. Station inlet",
    "2. Filters",
    "3. Meter runs",
    "4. Preheater",
    "5. Regulator inlet",
    "6. Low-pressure outlet",
  ]
  expect tab.texts(css(".worksheet h2")) == titles
  expect download_worksheets(tab, 6).map(it => it.name)
    == titles.map(title => "Worksheet {title}.csv")
}

test "a printed worksheet traces an open bypass, and warns of the weaker section beyond it" {
  tab = open_tab("/")
  tab.click("Worksheets")
  tab.type("Sections to export", "5. Regulator inlet")
  expect tab.texts(css(".worksheet dd"))[..8] == [
    "Open bypass",
    "Feed the duty and standby regulators.",
    "70 barg",
    "100 barg at PCV-501",
    "Operates at 70 barg, and is open to pipe rated 19.6 barg at ESD-601.",
    "8 fittings have no rating yet, and may be weaker.",
    "It's open to 6. Low-pressure outlet, whose lowest rating is 19.6 barg.",
    "G-500.2, G-501.1–3, G-502.1–4, G-503.1–2",
  ]
  expect tab.texts(css(".worksheet td"))[..2]
    == ["Regulator bypass", "5. Regulator inlet and 6. Low-pressure outlet"]
  expect tab.texts(css(".worksheet tr", showing: ", at ")) == [
    "FL-501 4. Preheater, at 70 barg",
    "PCV-501 6. Low-pressure outlet, at 16 barg",
    "PCV-502 6. Low-pressure outlet, at 16 barg",
  ]
  expect tab.count(css(".worksheet .wash")) == 10 and tab.count(css(".worksheet .open-route")) == 1
  tab.type("Sections to export", "3. Meter runs")
  expect tab.texts(css(".worksheet .danger dd"))
    == ["Operates at 70 barg, above the 51 barg recorded for HV-308."]
}

test "a worksheet says which pipe was gained since the review" {
  tab = open_tab("/")
  toggle_boundaries(tab, ["HV-206"])
  tab.click("Worksheets")
  tab.type("Sections to export", "2. Filters")
  expect tab.texts(css(".worksheet .danger dd")) == ["D-203.2, D-204.2, D-205.1"]
}

test "a concern on pipe that has no section is still exported" {
  tab = open_tab("/")
  pin_concern(tab, "FT-801", "High", "Smell of gas")
  tab.click("Worksheets")
  expect download_lines(tab, 6).has("FT-801,High,Smell of gas,,Open")
}

test "a spreadsheet won't run a concern as a formula" {
  tab = open_blank_review()
  expect tab.is_disabled("Worksheets")
  name_section(tab, "G-100.1", "Station")
  pin_concern(tab, "FT-301", "Low", "=1+1")
  tab.click("Worksheets")
  expect download_lines(tab, 1).has(`"FT-301","Low","'=1+1","","Open"`)
}

// PCV-501 is on the boundary, and is the lowest only of the section on its other side.
test "a worksheet's drawing frames its section, and picks out only its own lowest rating" {
  tab = open_tab("/")
  tab.click("Worksheets")
  tab.type("Sections to export", "6. Low-pressure outlet")
  expect tab.texts(css(".worksheet .rating.weakest")) == ["19.6"]
  expect tab.attribute(css(".worksheet .drawing"), "viewBox") == "0 427 860 421"
}

test "in a finished review, a bypass is still on both its sections' cards and worksheets" {
  detail = "It has a boundary at HV-101, and joins these sections whenever it's in use."
  tab = open_blank_review()
  toggle_boundaries(tab, ["ESD-101", "HV-101"])
  name_section(tab, "G-100.1", "Pipeline")
  name_section(tab, "G-100.5", "Station")
  for _ in 0..2 {
    tab.click("Mark as reviewed")
    expect tab.texts(css(".finding :is(strong, p)")) == ["Inlet pressurizing bypass", detail]
    tab.click("Next section")
  }

  expect tab.is_visible("Every pipe reviewed")
  tab.click("Worksheets")
  for title in ["1. Pipeline", "2. Station"] {
    tab.type("Sections to export", title)
    expect tab.texts(css(".worksheet td"))[..3]
      == ["Inlet pressurizing bypass", "1. Pipeline and 2. Station", detail]
  }
}

test "the outlet's worksheet has each break, and what's beyond each boundary" {
  tab = open_tab("/")
  toggle_boundaries(tab, ["HV-506"])
  tab.click("Worksheets")
  tab.type("Sections to export", "6. Low-pressure outlet")
  (sides, limit) = ("5. Regulator inlet 6. Low-pressure outlet 70 barg", "19.6 barg at ESD-601 13")
  expect tab.texts(css(".worksheet tr", showing: "70 barg")) == [
    "PCV-502 {sides} Unprotected {limit}",
    "HV-506 {sides} Unprotected {limit}",
    "PCV-501 {sides} Protected SSV-501 (set at 18 barg) {limit}",
    "PCV-501 5. Regulator inlet, at 70 barg",
    "PCV-502 5. Regulator inlet, at 70 barg",
    "HV-506 5. Regulator inlet, at 70 barg",
  ]
  expect tab.texts(css(".worksheet tr", showing: "Unassigned pipe"))
    == ["PSV-601", "NRV-601", "HV-801"].map(tag => "{tag} Unassigned pipe")
}

// worksheet.tests checks what a Worksheet says, and this checks that the page passes all of it on.
test "the files and the printed sheets have all that each worksheet says" {
  set_time_limit(120s)
  review = made_up.varied()
  survey = Survey(alder_fen, review)
  files = survey.summaries.map(summary => Worksheet(survey, summary).to_csv())
  tab = open_review(review)
  tab.click("Worksheets")
  expect download_worksheets(tab, files.size).map(it => it.text()) == files

  var printed = List<Text>()
  for paper in files.map(file => Paper(file)) {
    printed.push(paper.one("Section"))
    for (label, text) in paper.facts[2..] { printed.extend([label, text]) }
    for title, rows in paper.tables {
      printed.push(if rows.is_empty() { "{title}: none" } else { title })
      for row in rows { printed.extend(row) }
    }
  }

  expect tab.texts(css(".worksheet :is(h2, dt, dd, h3, td)"))
    == printed.map(it => it.replace("\n", " "))
}

// plate.stet tests its own idea of where the writing is, and this measures it.
test "no worksheet's picture cuts through a tag, a set point or the legend" {
  set_time_limit(120s)
  tab = open_review(each(example.half_done, made_up.varied()))
  tab.click("Worksheets")
  for position, frame in tab.bounding_boxes(css(".worksheet .drawing")) {
    (right, bottom) = (frame.x + frame.width, frame.y + frame.height)
    writing = tab.bounding_boxes(
      css(".worksheet:nth-of-type({position + 1}) :is(.tag, .set-point, .legend)")
    )
    expect writing.size > alder_fen.fittings.size
    for it in writing {
      (it_right, it_bottom) = (it.x + it.width, it.y + it.height)
      is_inside = frame.x <= it.x and it_right <= right and frame.y <= it.y and it_bottom <= bottom
      is_outside = it_right <= frame.x or right <= it.x or it_bottom <= frame.y or bottom <= it.y
      expect is_inside or is_outside
    }
  }
}

test "on a phone, the table of breaks scrolls inside its sheet" {
  tab = open_tab("/")
  tab.click("Worksheets")
  tab.type("Sections to export", "6. Low-pressure outlet")
  tab.resize(390, 844)
  expect not tab.overflows_horizontally(css(".worksheet"))
}

test "a worksheet's tables are in the same order on paper and in its file" {
  set_time_limit(120s)
  tab = open_tab("/")
  toggle_boundaries(tab, ["HV-506", "HV-503"])
  for tag in ["SSV-502", "PSV-601"] { set_at(tab, tag, "19") }
  rate(tab, "SSV-502", "100")
  set_aside(tab, "Regulator stream B", "Vendor")
  open_section(tab, "Low-pressure outlet")
  tab.click("Worksheet")
  titles: List<Text> = [
    "Bypasses",
    "Pressure breaks",
    "Not checked as a pressure break",
    "Concerns",
    "Fittings",
    "Boundaries",
    "Set points",
    "Ratings on pipe that's out of scope",
    "Set points on pipe that's out of scope",
    "Out of scope",
  ]
  tables = Paper(download_worksheets(tab, 1)[0].text()).tables
  expect tables.keys() == titles and tables["Concerns"].is_empty()
  expect tab.texts(css(".worksheet h3"))
    == titles.map(it => it.replace("Concerns", "Concerns: none"))
  expect tab.texts(css(".worksheet td"))
    == tables.values().flat_map(rows => rows.flat_map(it => it))

  expect tables[titles[2]].map(row => row[1]) == ["G-502.3–4"]
  expect titles[6..9].map(title => tables[title].map(row => row[0]))
    == [["PSV-601"], ["SSV-502"], ["SSV-502"]]
  expect tables["Boundaries"].has(["PCV-502", "Pipe that's out of scope"])
  expect tables["Boundaries"].has(["PSV-601", "Unassigned pipe"])
}
