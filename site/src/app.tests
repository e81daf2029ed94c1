import test_tabs { css, open_tab }
import ./rules/station { sheet }

with test_tabs

test "every pipe and fitting is drawn" {
  tab = open_tab("/")
  expect tab.texts(css(".tag")) == sheet.fittings.map(it => it.tag)
  expect tab.count(css(".pipe:not(.legend *)")) == sheet.pipes.size
}
