import test_tabs { css, open_tab }
import ./rules/made_up
import ./rules/survey { Survey }
import ./steps { open_review }

test "each section's share of the bar is its share of the 90 segments" with test_tabs {
  tab = open_tab("/")
  whole = tab.bounding_box(css(".shares")).width
  shares = tab.bounding_boxes(css(".shares span")).map(box => (90.0 * box.width / whole).round())
  expect shares == [7.0, 14.0, 21.0, 8.0, 10.0, 16.0]
}

test "the bar counts a reviewed section's pipe, and what a grown one had, and no more" (seed: u32)
    with test_tabs {
  set_time_limit(120s)
  review = made_up.review(seed)
  counted = Survey(sheet, review).summaries
    .filter(it => it.status.label is "Reviewed" | "Grown since review")
    .sum(it => it.segments.count(segment => it.section.reviewed.has(made_up.id(segment))))
  expect open_review(review).has_text(css(".coverage p"), "· {counted} reviewed")
}
