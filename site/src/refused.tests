import test_tabs { BrowserTab, TabStorageArea, css, open_tab }
import ./steps { toggle_boundaries }

with test_tabs

fn open_with(stored: [(TabStorageArea, Text, Text)]) -> BrowserTab {
  tab = open_tab("/")
  for (area, key, text) in stored { tab.store(area, key, text) }
  tab.reload()
  tab
}

fn notices(tab: BrowserTab) -> Int { tab.count(css("[role=alert]"), showing: "couldn't be read") }

fn has_boundary(tab: BrowserTab, tag: Str) -> Bool {
  tab.count(css(".fitting-target[aria-label='{tag}'] .boundary")) == 1
}

test "a refused review can be downloaded after a change and a reload, until it's discarded" {
  tab = open_with([(:unsent, "review", "oops")])
  expect notices(tab) == 1
  toggle_boundaries(tab, ["HV-506"])
  tab.reload()
  expect notices(tab) == 1
  tab.click("Download it")
  expect tab.downloads().map(it => it.text()) == ["oops"]

  tab.click("Discard it")
  tab.click("Cancel")
  tab.reload()
  expect notices(tab) == 1
  tab.click("Discard it")
  tab.click("Discard")
  expect notices(tab) == 0
  tab.reload()
  expect notices(tab) == 0 and has_boundary(tab, "HV-506")
}
