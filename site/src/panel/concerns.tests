import test_tabs { BrowserTab, css, in_row, open_tab, role }
import ../rules/review { Review }
import ../rules/station { alder_fen }
import ../steps {
  click_fitting, name_section, open_blank_review, open_review, pin_concern, show_list,
  toggle_boundaries,
}

with test_tabs

fn concerns_on_show(tab: BrowserTab) -> List<Text> { tab.texts(css(".concerns p")) }

test "concerns are listed gravest first, and the drawing counts those still open" {
  tab = open_blank_review()
  pin_concern(tab, "FT-301", "Low", "Tag is faded")
  pin_concern(tab, "FT-301", "High", "Flange weeps")
  pin_concern(tab, "HV-201", "Medium", "Stiff to turn")
  show_list(tab, "Concerns")
  expect concerns_on_show(tab) == ["Flange weeps", "Stiff to turn", "Tag is faded"]
  expect tab.texts(css("[aria-label='FT-301'] .pin[data-severity='high']")) == ["2"]

  tab.click(in_row("Flange weeps", "Closed"))
  expect concerns_on_show(tab) == ["Stiff to turn", "Tag is faded", "Flange weeps"]
  expect tab.texts(css("[aria-label='FT-301'] .pin[data-severity='low']")) == ["1"]
  expect tab.is_visible("Concerns 2")
}

test "a section lists the concerns on its own fittings and its boundaries" {
  tab = open_blank_review()
  toggle_boundaries(tab, ["FL-101"])
  for tag in ["ESD-101", "FL-101", "HV-201"] { pin_concern(tab, tag, "Low", "Check {tag}") }
  name_section(tab, "G-100.1", "Inlet")
  expect concerns_on_show(tab) == ["Check ESD-101", "Check FL-101"]
}

test "a half-written concern waits at its own fitting, and is pinned once" {
  tab = open_blank_review()
  tab.click("Inspect and pin")
  click_fitting(tab, "FT-301")
  for blank in ["  ", "\u{200b}"] {
    tab.type("New concern", blank)
    expect tab.is_disabled("Pin concern")
  }

  tab.type("New concern", "Reads high")
  click_fitting(tab, "FT-302")
  expect tab.value("New concern") == ""
  click_fitting(tab, "FT-301")
  tab.double_click("Pin concern")
  expect concerns_on_show(tab) == ["Reads high"] and tab.value("New concern") == ""
}

test "a concern can be reworded, left as it was, or removed" {
  tab = open_blank_review()
  pin_concern(tab, "FT-301", "Low", "Reads hihg")
  tab.click("Edit concern")
  tab.type("Concern", "Reads high")
  tab.click("Save concern")
  tab.click("Edit concern")
  tab.type("Concern", "Never mind")
  tab.click("Cancel")
  pin_concern(tab, "FT-301", "Low", "Reads low")
  expect concerns_on_show(tab) == ["Reads high", "Reads low"]
  tab.double_click(in_row("Reads high", "Remove concern"))
  expect concerns_on_show(tab) == ["Reads low"]
}

test "rewording a concern doesn't close it again after it has been reopened" {
  tab = open_tab("/")
  click_fitting(tab, "HV-308")
  tab.click("Closed")
  tab.click("Edit concern")
  tab.click("Undo")
  tab.type("Concern", "Replace it now")
  tab.click("Save concern")
  expect concerns_on_show(tab) == ["Replace it now"] and not tab.is_checked("Closed")
}

test "a concern from a file can be reworded even if its id is a tag" {
  var review = Review(alder_fen)
  review.pin(Concern { id: "FT-301", tag: "FT-301", text: "Reads hihg" })
  tab = open_review(review)
  show_list(tab, "Concerns")
  tab.click("Edit concern")
  tab.type(css(".concerns textarea"), "Reads high")
  tab.click(css(".concerns .primary"))
  expect concerns_on_show(tab) == ["Reads high"]
}

test "people who already have an action are offered for the next" {
  tab = open_blank_review()
  tab.click("Inspect and pin")
  click_fitting(tab, "FT-301")
  tab.type("Action by", "Priya")
  pin_concern(tab, "FT-301", "High", "Reads high")
  expect tab.texts(css(".byline small")) == ["High · Priya"]
  tab.type("Action by", "pr")
  tab.click(role(:option, "Priya"))
  expect tab.value("Action by") == "Priya"
}
