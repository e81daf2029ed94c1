import test_tabs { css, open_tab }
import ./example
import ./rules/made_up
import ./rules/survey { Survey }
import ./steps { open_review }

test "each section's share of the bar is its share of the 90 segments" with test_tabs {
  tab = open_tab("/")
  whole = tab.bounding_box(css(".shares")).width
  shares = tab.bounding_boxes(css(".shares span")).map(box => (90.0 * box.width / whole).round())
  expect shares == [7.0, 14.0, 21.0, 8.0, 10.0, 16.0]
}

fn reviewed_segments(survey: Survey) -> Int {
  survey.summaries
    .filter(it => it.status is :reviewed | :grown)
    .sum(it => it.segments.count(segment => it.section.reviewed.has(made_up.id(segment))))
}

test "a reviewed section's pipe counts, and what a grown one had, and no more" (seed: u32) {
  survey = Survey(alder_fen, made_up.review(seed))
  expect survey.summaries.sum(it => it.reviewed_count()) == reviewed_segments(survey)
}

test "the bar shows that count for a review that has every status" with test_tabs {
  counted = reviewed_segments(Survey(alder_fen, made_up.varied()))
  expect open_review(made_up.varied()).has_text(css(".coverage p"), "· {counted} reviewed")
}

test "pipe that's out of scope has a count and a share of its own" with test_tabs {
  var review = example.half_done
  expect review.set_aside(alder_fen, Survey(alder_fen, review).unassigned[2], "Vendor")
  tab = open_review(review)
  expect tab.is_visible("90 segments · 21 reviewed · 12 unassigned · 2 out of scope")
  whole = tab.bounding_box(css(".shares")).width
  expect (90.0 * tab.bounding_box(css(".shares .out-of-scope")).width / whole).round() == 2.0
}
