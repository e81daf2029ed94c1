// Each control changes just its own part of a pin, whatever has happened to the rest meanwhile.
import json
import test_tabs { BrowserTab, css }
import ../meeting
import ../rules/pins { Concern, Rating }
import ../rules/review { Review }
import ../rules/station { alder_fen }
import ../steps { click_fitting, open_review }

with test_tabs

const ours = Concern { id: "a", tag: "HV-308", text: "Ours", severity: :low, owner: "Ines" }
const theirs = Concern { ..ours, text: "Theirs", severity: :high, owner: "Tomas", is_closed: true }

fn pinned(concerns: [Concern], rating: Rating? = none) -> Review {
  var review = Review(alder_fen)
  for concern in concerns { review.pin(concern) }
  review.rate("HV-308", rating)
  review
}

fn open_card(review: Review) -> BrowserTab {
  tab = open_review(review)
  click_fitting(tab, "HV-308")
  tab
}

fn save_unheard(tab: BrowserTab, review: Review) {
  tab.store(:unsent, "review", json.encode(review), is_heard: false)
}

fn stored(tab: BrowserTab) -> Review? { meeting.read(try tab.stored(:unsent, "review")) }

test "a concern's form saves just the field that was edited" {
  (field, entry, wanted) = each(
    ("textarea", "New", Concern { ..theirs, text: "New" }),
    ("select", "Medium", Concern { ..theirs, severity: :medium }),
    ("input", "Priya", Concern { ..theirs, owner: "Priya" }),
  )
  tab = open_card(pinned([ours]))
  tab.click("Edit concern")
  tab.type(css(".concerns {field}"), entry)
  save_unheard(tab, pinned([theirs]))
  tab.press_in("Save concern", "enter")
  expect stored(tab) == pinned([wanted])
}

test "closing a concern doesn't bring back its old words" {
  tab = open_card(pinned([ours]))
  save_unheard(tab, pinned([Concern { ..theirs, is_closed: false }]))
  tab.click("Closed")
  expect stored(tab) == pinned([theirs])
}

test "nor does it bring back one that was removed" {
  tab = open_card(pinned([ours]))
  save_unheard(tab, pinned([]))
  tab.click("Closed")
  expect stored(tab) == pinned([])
}

test "a source that's chosen for an old figure neither brings it back nor confirms the new one" {
  tab = open_card(pinned([], rating: Rating { pressure: 100, source: :unconfirmed }))
  derated = pinned([], rating: Rating { pressure: 51, source: :unconfirmed })
  save_unheard(tab, derated)
  tab.type("Taken from", "Nameplate")
  expect stored(tab) == derated
}
