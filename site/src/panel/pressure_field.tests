import test_tabs { BrowserTab, css, open_tab }
import ../steps { click_fitting, enter }

const why = "Enter a pressure from 0.01 to 1000 barg, with at most two decimals."

fn set_points(tab: BrowserTab) -> List<Text> { tab.texts(css(".fitting-target .set-point")) }

test "a set point that's refused says what's allowed" with test_tabs {
  tab = open_tab("/")
  click_fitting(tab, "SSV-501")
  for typed in ["7000", "1000.01", "0", "-1", "0.075"] {
    enter(tab, "Set at (barg)", typed)
    expect tab.screen().contains("Set at (barg): {why}") and set_points(tab) == ["Set 18"]
  }

  for typed in ["0.01", "1000"] {
    enter(tab, "Set at (barg)", typed)
    expect not tab.screen().contains(why) and set_points(tab) == ["Set {typed}"]
  }
}
