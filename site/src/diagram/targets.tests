import test_tabs { BrowserTab, css, open_tab, role, wait }
import ../desk { Tool }

with test_tabs

// The browser shows an SVG's <title> only to a pointer.
fn learned(tab: BrowserTab, target: Str, has_pointer: Bool) -> (Text, List<Text>, Int, Int) {
  wait(1s)
  titles = if has_pointer { tab.count(css("{target}:has(title)")) } else { 0 }
  (tab.screen(), tab.texts(role(:tooltip)), tab.count(css(".preview")), titles)
}

test "with any tool, the keyboard learns all that the pointer does of a pipe or a fitting" {
  set_time_limit(120s)
  tab = open_tab("/")
  for tool in Tool.all {
    tab.click(tool.label)
    for (target, part) in [
      ("[aria-label='Pipe V-700.1']", "rect"),
      ("[aria-label='FL-701']", ".symbol"),
    ] {
      tab.hover(css("{target} {part}"))
      by_pointer = learned(tab, target, true)
      tab.hover(tool.label)
      tab.press("tab")
      tab.focus(css(target))
      expect learned(tab, target, false) == by_pointer
      tab.focus(tool.label)
    }
  }
}
