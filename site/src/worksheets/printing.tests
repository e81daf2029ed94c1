// The worksheets on paper.
import test_tabs { BrowserTab, css, open_tab }
import ../steps { click_fitting }

with test_tabs

// A4 is 794 pixels wide, and this leaves margins of about 15 mm.
const paper_width = 680

fn print(tab: BrowserTab) {
  tab.click("Worksheets")
  tab.resize(paper_width, 1000)
  tab.set_printing(true)
}

test "a long link doesn't push a concern's other columns off the paper" {
  set_time_limit(120s)
  link = "https://example.com/view?id={"Shared%20Documents%2FAlder%20Fen%2F".repeat(6)}HV308.pdf"
  expect link.size == 247
  text = each("See {link}", "W".repeat(1000))
  tab = open_tab("/")
  click_fitting(tab, "HV-308")
  tab.paste("New concern", text)
  tab.type("Action by", "Ines")
  tab.click("Pin concern")
  print(tab)

  cells = ".worksheet:nth-of-type(3) [data-title=Concerns] td"
  expect tab.texts(css("{cells}:nth-child(3)"))[1] == text
  expect tab.texts(css("{cells}:nth-child(n + 4)"))
    == ["Priya", "Open", "Ines", "Open", "Priya", "Open"]
  expect tab.bounding_boxes(css(cells)).all(it => it.x + it.width <= F64(paper_width))
  expect not tab.overflows_horizontally(css("html"))
}
