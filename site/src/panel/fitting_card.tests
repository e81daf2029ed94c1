import test_tabs { css, open_tab }
import ../steps { click_fitting }

with test_tabs

test "a fitting's card shows its own sections, rating and concerns" {
  tab = open_tab("/")
  click_fitting(tab, "FL-301")
  expect tab.texts(css(".swatch + span")) == ["Filters", "Meter runs"]
  expect tab.is_checked("Boundary here") and tab.count(css(".concerns p")) == 0

  click_fitting(tab, "HV-308")
  expect tab.texts(css(".swatch + span")) == ["Meter runs"]
  expect not tab.is_checked("Boundary here") and tab.value("Rating (barg)") == "51"
  expect tab.texts(css(".concerns p"))
    == ["A Class 300 valve has been fitted in a Class 600 line. Replace it."]
}
