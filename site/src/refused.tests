import test_tabs { BrowserTab, TabStorageArea, css, open_tab, wait }
import ./steps { toggle_boundaries }

with test_tabs

fn open_with(stored: [(TabStorageArea, Text, Text)]) -> BrowserTab {
  tab = open_tab("/")
  for (area, key, text) in stored { tab.store(area, key, text) }
  tab.reload()
  tab
}

fn notices(tab: BrowserTab) -> Int { tab.count(css("[role=alert]"), showing: "couldn't be read") }

fn has_boundary(tab: BrowserTab, tag: Str) -> Bool {
  tab.count(css(".fitting-target[aria-label='{tag}'] .boundary")) == 1
}

test "a refused review can be downloaded after a change and a reload, until it's discarded" {
  tab = open_with([(:unsent, "review", "oops")])
  expect notices(tab) == 1
  toggle_boundaries(tab, ["HV-506"])
  tab.reload()
  expect notices(tab) == 1
  tab.click("Download it")
  expect tab.downloads().map(it => it.text()) == ["oops"]

  tab.click("Discard it")
  tab.click("Cancel")
  tab.reload()
  expect notices(tab) == 1
  tab.click("Discard it")
  tab.click("Discard")
  expect notices(tab) == 0
  tab.reload()
  expect notices(tab) == 0 and has_boundary(tab, "HV-506")
}

// This page and earlier ones have kept a review in these, or moved an unreadable one there.
const places: List<(TabStorageArea, Text)> = [
  (:unsent, "review"),
  (:unsent, "review.unread"),
  (:unsent, "review.unread.2"),
  (:local, "review"),
  (:local, "review.unread"),
  (:local, "review.unread.2"),
]

fn in_notice(index: Int, button: Str) -> Text {
  css("[role=alert]:nth-child({index + 1} of .refused) button", text: button)
}

fn offered(tab: BrowserTab) -> List<Text> {
  earlier = tab.downloads().size
  for index in 0..notices(tab) {
    wait(1s)
    tab.click(in_notice(index, "Download it"))
  }

  tab.downloads()[earlier..].map(it => it.text())
}

fn discard_first(tab: BrowserTab) {
  wait(1s)
  tab.click(in_notice(0, "Discard it"))
  tab.click("Discard")
}

fn start_blank(tab: BrowserTab) {
  tab.click("New")
  tab.click("Blank review")
}

test "wherever a refused review is held, it's offered unaltered, whatever is done meanwhile" {
  set_time_limit(120s)
  (area, key) = places[each(0..places.size)]
  text: Text = " \{\"name\": \"Über\",\r\n"
  tab = open_with([(area, key, text)])
  expect offered(tab) == [text] and tab.has_text(css(".refused"), "this is the example")
  start_blank(tab)
  expect offered(tab) == [text] and not tab.has_text(css(".refused"), "example")
  tab.reload()
  expect offered(tab) == [text] and not tab.has_text(css(".refused"), "example")
}

test "of several refused reviews, each stays until it's the one that's discarded" {
  set_time_limit(120s)
  stored = places.map(((area, key)) => (area, key, "Held in {area.name} as {key}"))
  tab = open_with(stored)
  if each(false, true) { start_blank(tab) }
  var left = offered(tab)
  expect left.sorted() == stored.map(it => it.2).sorted()
  while not left.is_empty() {
    discard_first(tab)
    _ = left.remove(0)
    tab.reload()
    expect offered(tab) == left
  }
}

const old_copy = `{"boundaries":["IJ-101"],"sections":[],"ratings":{},"concerns":[]}`

test "discarding doesn't swap the review in use for an earlier page's old copy" {
  tab = open_with([(:unsent, "review", "oops"), (:local, "review", old_copy)])
  expect offered(tab) == ["oops"]
  discard_first(tab)
  expect notices(tab) == 0 and tab.count(css(".entry")) == 6
  tab.reload()
  expect notices(tab) == 0 and tab.count(css(".entry")) == 6
}

test "nor does it take changes that couldn't be stored, or what can be undone" {
  tab = open_with([(:unsent, "review", "oops")])
  tab.set_storage_full(each(false, true))
  toggle_boundaries(tab, ["HV-506"])
  expect offered(tab) == ["oops"]
  discard_first(tab)
  wait(1s)
  expect notices(tab) == 0 and has_boundary(tab, "HV-506") and tab.is_enabled("Undo")
}

test "every tab offers a review that's refused while it's open, heard of or not" {
  (first, second) = (open_tab("/"), open_tab("/"))
  first.store(:unsent, "review", "oops", is_heard: each(true, false))
  start_blank(first)
  expect offered(first) == ["oops"] and offered(second) == ["oops"]
  discard_first(second)
  expect notices(first) == 0
}

test "a review that another tab saves while the question is up isn't discarded" {
  tab = open_with([(:unsent, "review", "oops")])
  tab.click("Discard it")
  tab.store(:unsent, "review", old_copy, is_heard: each(true, false))
  tab.click("Discard")
  expect tab.stored(:unsent, "review") == old_copy
}
