import test_tabs { open_blank_tab, open_tab, wait }
import ../steps { click_fitting, enter, open_section, set_points }

const why = "Enter a pressure from 0.01 to 1000 barg, with at most two decimals."

test "a set point that's refused says what's allowed" with test_tabs {
  tab = open_tab("/")
  click_fitting(tab, "SSV-501")
  for typed in ["7000", "1000.01", "0", "-1", "0.075"] {
    enter(tab, "Set at (barg)", typed)
    expect tab.screen().contains("Set at (barg): {why}") and set_points(tab) == ["Set 18"]
  }

  for typed in ["0.01", "1000"] {
    enter(tab, "Set at (barg)", typed)
    expect not tab.screen().contains(why) and set_points(tab) == ["Set {typed}"]
  }
}

test "every field for a pressure says why it refuses an entry, however that's ended"
    with test_tabs {
  set_time_limit(120s)
  tab = open_tab("/")
  open_section(tab, "Station inlet")
  field = each("Operates at (barg)", "Rating of IJ-101", "Rating (barg)", "Set at (barg)")
  if field is "Rating (barg)" | "Set at (barg)" { tab.click("Open ESD-101") }
  for turn, typed in ["7000", "0", "0.075", "70 barg", "-1", "high", "1e30"] {
    expect not tab.screen().contains(why)
    tab.type(field, typed)
    match turn % 3 {
      0 => tab.press("enter")
      1 => tab.press("tab")
      else => tab.click("Inspect and pin")
    }

    expect tab.screen().contains("{field}: {why}") and tab.is_disabled("Undo")
    tab.click("Dismiss")
    wait(1s)
  }
}

test "a refusal has the same words in a browser that's set to another language" with test_tabs {
  tab = open_blank_tab()
  tab.set_language("de")
  tab.visit("/")
  click_fitting(tab, "FT-801")
  enter(tab, "Rating (barg)", "7000")
  expect tab.screen().contains(why)
}
