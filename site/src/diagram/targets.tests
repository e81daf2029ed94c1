import test_tabs { BoundingBox, BrowserTab, css, open_tab, role, wait }
import ../desk { Tool }

with test_tabs

// The browser shows an SVG's <title> only to a pointer.
fn learned(tab: BrowserTab, target: Str, has_pointer: Bool) -> (Text, List<Text>, Int, Int) {
  wait(1s)
  titles = if has_pointer { tab.count(css("{target}:has(title)")) } else { 0 }
  (tab.screen(), tab.texts(role(:tooltip)), tab.count(css(".preview")), titles)
}

test "with any tool, the keyboard learns all that the pointer does of a pipe or a fitting" {
  set_time_limit(120s)
  tab = open_tab("/")
  for tool in Tool.all {
    tab.click(tool.label)
    for (target, part) in [
      ("[aria-label='Pipe V-700.1']", "rect"),
      ("[aria-label='FL-701']", ".symbol"),
    ] {
      tab.hover(css("{target} {part}"))
      by_pointer = learned(tab, target, true)
      tab.hover(tool.label)
      tab.press("tab")
      tab.focus(css(target))
      expect learned(tab, target, false) == by_pointer
      tab.focus(tool.label)
    }
  }
}

fn zoomed_in(width: Int, height: Int, times: Int) -> BrowserTab {
  tab = open_tab("/")
  tab.resize(width, height)
  for _ in 0..times {
    tab.click("Zoom in")
    wait(1s)
  }

  tab
}

fn tab_to(tab: BrowserTab, target: Str) {
  for _ in 0..100 {
    tab.press("tab")
    if tab.is_focused(target) { break }
  }

  expect tab.is_focused(target)
  wait(1s)
}

fn is_inside(inner: BoundingBox, outer: BoundingBox) -> Bool {
  outer.x <= inner.x
    and inner.x + inner.width <= outer.x + outer.width
    and outer.y <= inner.y
    and inner.y + inner.height <= outer.y + outer.height
}

fn frame(tab: BrowserTab) -> BoundingBox { tab.bounding_box(css(".diagram")) }
fn picture(tab: BrowserTab) -> BoundingBox { tab.bounding_box(css(".diagram .drawing")) }

test "a fitting or a pipe that's tabbed to comes into the frame, at the same zoom" {
  set_time_limit(120s)
  (tool, target) = each((Tool.inspect, "IJ-101"), (Tool.section, "Pipe F-800.4"))
  tab = zoomed_in(1440, 860, 1)
  width = picture(tab).width.round()
  tab.click(tool.label)
  tab_to(tab, target)
  expect is_inside(tab.bounding_box(target), frame(tab)) and picture(tab).width.round() == width
}
