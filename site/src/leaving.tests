// What someone has made outlasts an interruption, or else they're asked first.
import test_tabs { BrowserTab, css, open_tab }
import ./rules/made_up { toggle }
import ./rules/review { Review }
import ./rules/station { alder_fen }
import ./steps { click_fitting, open_review, toggle_boundaries }

with test_tabs

test "a design intent that's being typed outlasts turning a tablet" {
  tab = open_tab("/")
  tab.press("j")
  tab.type("Design intent", "Let the gas in")
  tab.resize(800, 1280)
  expect tab.value("Design intent") == "Let the gas in"
}

test "the page asks before a new review takes a half-written concern" {
  tab = open_tab("/")
  click_fitting(tab, "FT-301")
  tab.type("New concern", "Reads high")
  tab.click("New")
  tab.click("Blank review")
  expect tab.is_visible("Replace this review?")
  tab.click("Cancel")
  expect tab.value("New concern") == "Reads high"
}

test "the browser asks before a reload takes changes that couldn't be stored" {
  tab = open_tab("/")
  tab.set_storage_full(true)
  toggle_boundaries(tab, ["HV-505"])
  tab.reload()
  expect tab.browser_messages() == ["Leave site?"]
}

type Card = section | fitting

// The review has one short section, which runs from TK-601 to HV-601.
fn open_odorant_tank() -> BrowserTab {
  var review = Review(alder_fen)
  toggle(edit review, "HV-601")
  review.add_section("O-602.1", "Odorant")
  open_review(review)
}

fn show(tab: BrowserTab, card: Card) {
  match card {
    :section => tab.press("j")
    :fitting => click_fitting(tab, "PSV-601")
  }
}

// This fails if the card gains a field, so that the tests below can't leave it out.
fn text_fields(tab: BrowserTab, card: Card) -> List<Text> {
  labels: List<Text> = match card {
    :section => [
      "Section name", "Operates at (barg)", "Design intent", "Rating of TK-601", "Rating of HV-601",
    ]
    :fitting => ["Rating (barg)", "Set at (barg)", "New concern", "Action by"]
  }

  expect tab.count(css(".panel :is(textarea, input:not([type=checkbox]))")) == labels.size
  labels
}

test "what's being typed in any field outlasts a change of layout" {
  set_time_limit(120s)
  (tab, card) = (open_odorant_tank(), each(Card.section, Card.fitting))
  show(tab, card)
  for turn, field in text_fields(tab, card) {
    tab.type(field, "42")
    tab.resize(if turn % 2 == 0 { 800 } else { 1280 }, 800)
    expect tab.value(field) == "42"
  }
}

test "at a reload, any field is recorded, and the browser asks just if a concern isn't pinned" {
  set_time_limit(120s)
  (tab, card) = (open_odorant_tank(), each(Card.section, Card.fitting))
  show(tab, card)
  var questions = List<Text>()
  for field in text_fields(tab, card) {
    tab.type(field, "42")
    tab.reload()
    show(tab, card)
    if field is "New concern" | "Action by" {
      questions.push("Leave site?")
    } else {
      expect tab.value(field) == "42"
    }

    expect tab.browser_messages() == questions
  }
}
