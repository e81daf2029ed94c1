import test_tabs { BrowserTab, css, open_blank_tab, open_tab }
import ../steps {
  click_fitting, enter, name_section, open_blank_review, open_section, toggle_boundaries,
}

with test_tabs

fn inlet() -> BrowserTab {
  tab = open_blank_review()
  toggle_boundaries(tab, ["FL-101"])
  name_section(tab, "G-100.1", "Inlet")
  tab
}

fn lowest(tab: BrowserTab) -> List<Text> { tab.texts(css(".lowest :is(strong, span, p)")) }

test "the lowest rating follows the figures as they're entered and cleared" {
  tab = inlet()
  expect tab.texts(css(".fittings .link")) == ["TP-100", "IJ-101", "ESD-101", "FL-101", "HV-101"]
  expect lowest(tab) == ["None yet"]
  enter(tab, "Rating of IJ-101", "100")
  enter(tab, "Rating of HV-101", "99.3")
  expect lowest(tab)
    == ["99.3 barg", "at HV-101", "3 fittings have no rating yet, and may be weaker."]
  expect tab.texts(css(".rating")) == ["100", "99.3"]
    and tab.texts(css(".rating.weakest")) == ["99.3"]
  enter(tab, "Rating of HV-101", "")
  tab.click("All sections")
  expect tab.texts(css(".entry small")) == ["Lowest 100 barg · 4 unrated"]
}

test "a section that operates above its lowest rating is flagged" {
  tab = inlet()
  for tag in ["TP-100", "IJ-101", "ESD-101"] { enter(tab, "Rating of {tag}", "100") }
  for tag in ["FL-101", "HV-101"] { enter(tab, "Rating of {tag}", "50") }
  enter(tab, "Operates at (barg)", "70")
  expect lowest(tab) == [
    "50 barg",
    "at FL-101 and HV-101",
    "Operates at 70 barg, above the 50 barg recorded for FL-101 and HV-101.",
  ]
}

test "a figure that can't be a rating leaves the recorded one alone" {
  tab = inlet()
  enter(tab, "Rating of IJ-101", "100")
  for typed in ["0", "-5", "7000", "high", "19.615"] {
    enter(tab, "Rating of IJ-101", typed)
    expect tab.texts(css(".rating")) == ["100"]
  }
}

test "a rating pinned to unassigned pipe counts once a section reaches it" {
  tab = inlet()
  tab.click("Inspect and pin")
  click_fitting(tab, "FT-301")
  expect tab.is_visible("It isn't in any section yet.")
  enter(tab, "Rating (barg)", "85")
  tab.click("Back")
  expect lowest(tab) == ["None yet"]
  tab.click("Open FL-101")
  tab.click("Boundary here")
  tab.click("Back")
  expect lowest(tab)[..2] == ["85 barg", "at FT-301"]
}

test "a half-typed rating stays with its own fitting" {
  tab = open_blank_review()
  tab.click("Inspect and pin")
  click_fitting(tab, "FT-301")
  tab.type("Rating (barg)", "85")
  click_fitting(tab, "FT-302")
  expect tab.value("Rating (barg)") == ""
  expect tab.texts(css(".fitting-target:has(.rating) .tag")) == ["FT-301"]
}

test "a changed figure doesn't keep the old one's source" {
  tab = inlet()
  tab.click("Open IJ-101")
  enter(tab, "Rating (barg)", "85")
  tab.type("Taken from", "Nameplate")
  expect tab.value("Taken from") == "nameplate"
  enter(tab, "Rating (barg)", "90")
  expect tab.value("Taken from") == "unconfirmed"
}

test "fields show a pressure without the zeros that the rest of the page leaves out" {
  tab = open_tab("/")
  open_section(tab, "Low-pressure outlet")
  fields = ["Operates at (barg)", "Rating of ESD-601", "Rating of PCV-501", "Rating of FL-601"]
  expect fields.map(field => tab.value(field)) == ["16", "19.6", "100", ""]
}

test "a pressure can be entered with the decimal mark of the person's language" {
  tab = open_blank_tab()
  tab.set_language("de")
  tab.visit("/")
  click_fitting(tab, "FT-801")
  enter(tab, "Rating (barg)", "2,5")
  expect tab.texts(css("[aria-label='FT-801'] .rating")) == ["2.5"]
}
