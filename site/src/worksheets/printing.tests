// The worksheets on paper.
import test_tabs { BrowserTab, css, open_tab }
import ../example
import ../rules/made_up { toggle }
import ../rules/pins { Concern, Rating }
import ../rules/review { Review }
import ../rules/scope { Reason }
import ../rules/station { alder_fen }
import ../steps { click_fitting, open_review }
import ./reading

with test_tabs

// A4 is 794 pixels wide, and this leaves margins of about 15 mm.
const paper_width = 680

fn print(tab: BrowserTab) {
  tab.click("Worksheets")
  tab.resize(paper_width, 1000)
  tab.set_printing(true)
}

test "a long link doesn't push a concern's other columns off the paper" {
  set_time_limit(120s)
  link = "https://example.com/view?id={"Shared%20Documents%2FAlder%20Fen%2F".repeat(6)}HV308.pdf"
  expect link.size == 247
  text = each("See {link}", "W".repeat(1000))
  tab = open_tab("/")
  click_fitting(tab, "HV-308")
  tab.paste("New concern", text)
  tab.type("Action by", "Ines")
  tab.click("Pin concern")
  print(tab)

  cells = ".worksheet:nth-of-type(3) [data-title=Concerns] td"
  expect tab.texts(css("{cells}:nth-child(3)"))[1] == text
  expect tab.texts(css("{cells}:nth-child(n + 4)"))
    == ["Priya", "Open", "Ines", "Open", "Priya", "Open"]
  expect tab.bounding_boxes(css(cells)).all(it => it.x + it.width <= F64(paper_width))
  expect not tab.overflows_horizontally(css("html"))
  expect tab.texts(css("{cells}:first-child .whole")) == ["HV-308", "HV-308", "HV-305"]
}

fn filled(pattern: Str, size: Int) -> Text { pattern.repeat(size / pattern.char_count()) }

// The example, with every kind of table, and every field that takes text as full as it can be.
fn filled_with(pattern: Str) -> Review {
  var review = copy example.half_done
  for tag in ["FL-101", "HV-504", "HV-506"] { toggle(edit review, tag) }
  review.change_section("G-302.4", :operating_pressure(none))
  review.set_at("PSV-601", 19)
  for section in example.half_done.sections {
    review.change_section(section.seed, :name(filled(pattern, 60)))
    review.change_section(section.seed, :intent(filled(pattern, 1000)))
  }

  for tag in ["HV-308", "HV-601", "TK-201", "PCV-501"] {
    review.pin(Concern { id: tag, tag, text: filled(pattern, 1000), owner: filled(pattern, 60) })
    review.rate(tag, Rating { pressure: 999.99, source: :certificate })
  }

  reason = Reason.of(filled(pattern, 200)) else panic("it isn't too long")
  expect review.set_aside(alder_fen, reading.segments_in("O-602.1–2"), reason)
  review
}

test "whatever is typed in any field, no text is wider than its place on the paper" {
  set_time_limit(120s)
  tab = open_review(filled_with(each("W", "HV-308/", "Ask about PSV-601. ", "圧力", "🔥")))
  print(tab)
  writing = css(".worksheet :is(h2, h3, dt, dd, th, td)")
  expect tab.bounding_boxes(writing).all(it => it.x >= 0.0 and it.x + it.width <= F64(paper_width))
  expect not tab.overflows_horizontally(writing)
  expect not tab.overflows_horizontally(css("html, .worksheets, .worksheet, .listing"))

  // A line is 14.3 pixels high, so each tag is on one line, at the usual size.
  tags = tab.bounding_boxes(css(".worksheet :is(dd, td) .whole"))
  expect tags.all(it => 11.0 <= it.height <= 16.0)
}
