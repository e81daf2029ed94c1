// Follows "A first review" in README.md, a step at a time.
import test_tabs { css, open_tab }
import ./steps { click_fitting, download_worksheets, enter, show_list }

test "the first review in README.md runs as shown" with test_tabs {
  set_time_limit(120s)
  tab = open_tab("/")
  expect tab.count(css(".name")) == 6 and tab.count(css(".open-route")) == 1
  expect tab.is_visible("90 segments · 21 reviewed · 14 unassigned")
    and tab.is_visible("Findings 7")

  tab.click("1 open bypass")
  expect tab.texts(css("#traced-finding strong")) == ["Regulator bypass"]
  tab.click("Mark a boundary at HV-506")
  expect tab.count(css(".open-route")) == 0
  expect tab.texts(css(".finding:has(.verdict) :is(strong, .verdict)")) == [
    "PCV-502",
    "Unprotected",
    "HV-506",
    "Unprotected",
    "PCV-501",
    "Protected by SSV-501 (set at 18 barg)",
  ]
  expect tab.count(css(".finding p"), showing: "High pressure 70 barg. Limit 19.6 barg") == 3

  click_fitting(tab, "PSV-601")
  enter(tab, "Set at (barg)", "19")
  tab.click("Back")
  expect tab.texts(css(".verdict .badge")) == ["Protected", "Protected", "Protected"]
  expect tab.count(css(".verdict"), showing: "PSV-601 (set at 19 barg)") == 3
  expect tab.is_visible("Findings 5") and tab.count(css(".finding p"), showing: "Unassigned: ") == 4
  expect tab.is_visible("Operates at 70 barg, above the 51 barg recorded for HV-308.")

  show_list(tab, "Sections")
  tab.click(css(".entry", showing: "Low-pressure outlet"))
  expect tab.texts(css(".lowest :is(strong, span, p)"))
    == ["19.6 barg", "at ESD-601", "10 fittings have no rating yet, and may be weaker."]
  expect tab.is_visible("Beyond its boundaries")
  tab.click("Mark as reviewed")
  expect tab.texts(css(".pager .badge")) == ["Reviewed"]
  expect tab.is_visible("90 segments · 37 reviewed · 14 unassigned")

  tab.click("Worksheet")
  expect tab.texts(css(".worksheet dd"))[0] == "Reviewed"
    and tab.count(css(".worksheet .drawing")) == 1
  expect tab.texts(css(".worksheet td:first-child"))[..4]
    == ["Regulator bypass", "PCV-501", "PCV-502", "HV-506"]
  expect download_worksheets(tab, 1).map(it => it.name) == ["Worksheet 6. Low-pressure outlet.csv"]
  expect tab.is_enabled("Print or save as PDF")
}
