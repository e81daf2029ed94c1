import test_tabs { css, open_tab }
import ../steps { click_fitting, enter, open_file, set_at, set_points }

with test_tabs

test "a fitting's card shows its own sections, rating and concerns" {
  tab = open_tab("/")
  click_fitting(tab, "FL-301")
  expect tab.texts(css(".swatch + span")) == ["Filters", "Meter runs"]
  expect tab.is_checked("Boundary here") and tab.count(css(".concerns p")) == 0

  click_fitting(tab, "HV-308")
  expect tab.texts(css(".swatch + span")) == ["Meter runs"]
  expect not tab.is_checked("Boundary here") and tab.value("Rating (barg)") == "51"
  expect tab.texts(css(".concerns p"))
    == ["A Class 300 valve has been fitted in a Class 600 line. Replace it."]
}

test "a set point is checked, undone and cleared as a rating is" {
  tab = open_tab("/")
  click_fitting(tab, "SSV-501")
  expect tab.value("Set at (barg)") == "18" and set_points(tab) == ["Set 18"]
  for typed in ["0", "-5", "7000", "high"] {
    enter(tab, "Set at (barg)", typed)
    expect set_points(tab) == ["Set 18"]
  }

  enter(tab, "Set at (barg)", "")
  expect set_points(tab).is_empty()
  tab.click("Undo")
  expect tab.value("Set at (barg)") == "18" and tab.value("Rating (barg)") == ""
  click_fitting(tab, "HV-506")
  expect tab.is_visible("Rating (barg)") and not tab.is_visible("Set at (barg)")
}

test "a set point outlasts a reload, and goes with a saved file" {
  tab = open_tab("/")
  set_at(tab, "PSV-601", "19.5")
  tab.reload()
  tab.click("Save")
  other = open_tab("/", browser: "laptop")
  open_file(other, tab.downloads()[0].body)
  expect set_points(other) == ["Set 18", "Set 19.5"]
}
