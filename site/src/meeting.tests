import test_tabs { BrowserTab, TabStorageArea, css, open_blank_tab, open_tab }
import ./rules/station { alder_fen }
import ./steps {
  enter, name_section, open_blank_review, open_file, pin_concern, show_list, toggle_boundaries,
}

with test_tabs

fn boundaries(tab: BrowserTab) -> List<Text> {
  tab.texts(css(".fitting-target:has(.boundary) .tag"))
}

// The last two colors meet at HV-506, so HV-505 is in the fifth section alone.
test "a first visit shows the example, with its bypass, its weak valve and its four branches" {
  tab = open_tab("/")
  expect tab.texts(css(".entry small")) == [
    "Lowest 94 barg",
    "Lowest 79.5 barg",
    "Lowest 51 barg · 9 unrated",
    "Lowest 85 barg · 5 unrated",
    "Lowest 100 barg · 8 unrated",
    "Lowest 19.6 barg · 10 unrated",
  ]
  expect tab.texts(css(".name"))[4..] == ["5. Regulator inlet", "6. Low-pressure outlet"]
  show_list(tab, "Findings")
  expect tab.texts(css(".finding .words")) == [
    "Regulator bypass",
    "PCV-501",
    "PCV-502",
    "Filter A drain and 2 more lines",
    "Vent header and 3 more lines",
    "Odorant injection",
    "Boiler fuel gas",
  ]
  expect tab.is_visible("Operates at 70 barg, above the 51 barg recorded for HV-308.")
  expect tab.is_visible("Findings 7")
    and tab.is_visible("90 segments · 21 reviewed · 14 unassigned")
}

test "changes can be undone and redone, and outlast a reload" {
  tab = open_blank_review()
  toggle_boundaries(tab, ["FL-101", "FL-301"])
  tab.click("Undo")
  tab.click("Undo")
  expect boundaries(tab).is_empty()
  tab.click("Redo")
  tab.reload()
  expect boundaries(tab) == ["FL-101"]
}

// No page test can kill a browser.
test "the review is stored in the area that outlasts a crash" {
  tab = open_blank_review()
  toggle_boundaries(tab, ["FL-101"])
  expect read(tab.stored(:unsent, "review") else "") is some(kept) and kept.boundaries == ["FL-101"]
}

test "a review that an earlier version of the page stored is carried on" {
  tab = open_blank_tab()
  tab.store(:local, "review", `{"boundaries":["FL-101"],"sections":[],"ratings":{},"concerns":[]}`)
  tab.visit("/")
  expect boundaries(tab) == ["FL-101"]
  toggle_boundaries(tab, ["FL-301"])
  tab.reload()
  expect boundaries(tab) == ["FL-101", "FL-301"]
}

test "two tabs keep each other's changes, and neither can undo the other's" {
  first = open_blank_review()
  second = open_tab("/")
  toggle_boundaries(first, ["FL-101"])
  toggle_boundaries(second, ["FL-301"])
  expect boundaries(first) == ["FL-101", "FL-301"] and first.is_disabled("Undo")
}

test "a change builds on another tab's, even before it has been heard of" {
  tab = open_blank_review()
  toggle_boundaries(tab, ["FL-101"])
  tab.store(
    :unsent,
    "review",
    tab.stored(:unsent, "review")?.replace("FL-101", "FL-501"),
    is_heard: false,
  )
  toggle_boundaries(tab, ["FL-301"])
  expect boundaries(tab) == ["FL-301", "FL-501"]
}

test "the meeting can go on when the browser's storage is full" {
  tab = open_blank_review()
  tab.set_storage_full(true)
  toggle_boundaries(tab, ["FL-101", "FL-301"])
  expect boundaries(tab) == ["FL-101", "FL-301"]
}

test "a saved file opens in another browser" {
  tab = open_blank_review()
  toggle_boundaries(tab, ["FL-101"])
  name_section(tab, "G-100.1", "Inlet")
  enter(tab, "Rating of IJ-101", "99.3")
  pin_concern(tab, "IJ-101", "High", "Cracked")
  tab.click("Save")
  other = open_tab("/", browser: "laptop")
  open_file(other, tab.downloads()[0].body)
  expect other.texts(css(".entry small")) == ["Lowest 99.3 barg · 4 unrated"]
  expect other.stored(:unsent, "review") == tab.stored(:unsent, "review")
}

test "a review outlasts a reload after an invisible name is pasted into it" {
  tab = open_blank_review()
  toggle_boundaries(tab, ["FL-101"])
  name_section(tab, "G-100.1", "Inlet")
  enter(tab, "Section name", "\u{200b}")
  tab.reload()
  expect boundaries(tab) == ["FL-101"] and tab.texts(css(".entry strong")) == ["Inlet"]
}

test "a file that was saved with an invisible name opens" {
  tab = open_blank_review()
  toggle_boundaries(tab, ["FL-101"])
  name_section(tab, "G-100.1", "Inlet")
  tab.click("Save")
  other = open_tab("/", browser: "laptop")
  open_file(other, tab.downloads()[0].text().replace("Inlet", "\u{200b}").bytes)
  expect boundaries(other) == ["FL-101"]
}

test "a file that isn't a review of this drawing changes nothing" {
  tab = open_blank_review()
  toggle_boundaries(tab, ["FL-101"])
  own = tab.stored(:unsent, "review") else ""
  open_file(
    tab,
    each(
      "not JSON",
      `{"name":"some other file"}`,
      own.replace("FL-101", "FL-999"),
      own.replace(alder_fen.fingerprint, "another drawing"),
    ).bytes,
  )
  expect tab.is_visible("That file isn't a review of this drawing, so nothing has changed.")
  expect boundaries(tab) == ["FL-101"]
}

test "damaged storage is reported" {
  tab = open_tab("/")
  tab.store(each(TabStorageArea.unsent, TabStorageArea.local), "review", "[")
  tab.reload()
  expect tab.is_visible(
    "The review saved in this browser couldn't be read, so this is the example."
  )
}

test "a stored review of other piping isn't shown, and isn't lost at the next change" {
  tab = open_blank_review()
  name_section(tab, "G-100.1", "Inlet")
  other = (tab.stored(:unsent, "review") else "").replace(alder_fen.fingerprint, "another drawing")
  tab.store(:unsent, "review", other)
  tab.reload()
  expect tab.is_visible(
    "The review saved in this browser couldn't be read, so this is the example."
  )
  toggle_boundaries(tab, ["HV-101"])
  expect tab.stored(:unsent, "review.unread") == other
}

test "the page asks before it replaces someone's work" {
  tab = open_blank_review()
  toggle_boundaries(tab, ["FL-101"])
  for (answer, left) in [("Cancel", 1), ("Replace", 0)] {
    tab.click("New")
    tab.click("Blank review")
    tab.click(answer)
    expect boundaries(tab).size == left
  }
}
