// What someone has made outlasts an interruption, or else they're asked first.
import test_tabs { open_tab }
import ./steps { click_fitting, toggle_boundaries }

with test_tabs

test "a design intent that's being typed outlasts turning a tablet" {
  tab = open_tab("/")
  tab.press("j")
  tab.type("Design intent", "Let the gas in")
  tab.resize(800, 1280)
  expect tab.value("Design intent") == "Let the gas in"
}

test "the page asks before a new review takes a half-written concern" {
  tab = open_tab("/")
  click_fitting(tab, "FT-301")
  tab.type("New concern", "Reads high")
  tab.click("New")
  tab.click("Blank review")
  expect tab.is_visible("Replace this review?")
  tab.click("Cancel")
  expect tab.value("New concern") == "Reads high"
}

test "the browser asks before a reload takes changes that couldn't be stored" {
  tab = open_tab("/")
  tab.set_storage_full(true)
  toggle_boundaries(tab, ["HV-505"])
  tab.reload()
  expect tab.browser_messages() == ["Leave site?"]
}
