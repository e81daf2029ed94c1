import test_tabs { BoundingBox, BrowserTab, css, open_tab, role, wait }
import ../desk { Tool }
import ../rules/station { alder_fen }

with test_tabs

// The browser shows an SVG's <title> only to a pointer.
fn learned(tab: BrowserTab, target: Str, has_pointer: Bool) -> (Text, List<Text>, Int, Int) {
  wait(1s)
  titles = if has_pointer { tab.count(css("{target}:has(title)")) } else { 0 }
  (tab.screen(), tab.texts(role(:tooltip)), tab.count(css(".preview")), titles)
}

test "with any tool, the keyboard learns all that the pointer does of a pipe or a fitting" {
  set_time_limit(120s)
  tab = open_tab("/")
  for tool in Tool.all {
    tab.click(tool.label)
    for (target, part) in [
      ("[aria-label='Pipe V-700.1']", "rect"),
      ("[aria-label='FL-701']", ".symbol"),
    ] {
      tab.hover(css("{target} {part}"))
      by_pointer = learned(tab, target, true)
      tab.hover(tool.label)
      tab.press("tab")
      tab.focus(css(target))
      expect learned(tab, target, false) == by_pointer
      tab.focus(tool.label)
    }
  }
}

fn zoomed_in(width: Int, height: Int, times: Int) -> BrowserTab {
  tab = open_tab("/")
  tab.resize(width, height)
  for _ in 0..times {
    tab.click("Zoom in")
    wait(1s)
  }

  tab
}

fn tab_to(tab: BrowserTab, target: Str) {
  for _ in 0..100 {
    tab.press("tab")
    if tab.is_focused(target) { break }
  }

  expect tab.is_focused(target)
  wait(1s)
}

fn is_inside(inner: BoundingBox, outer: BoundingBox) -> Bool {
  outer.x <= inner.x
    and inner.x + inner.width <= outer.x + outer.width
    and outer.y <= inner.y
    and inner.y + inner.height <= outer.y + outer.height
}

fn frame(tab: BrowserTab) -> BoundingBox { tab.bounding_box(css(".diagram")) }
fn picture(tab: BrowserTab) -> BoundingBox { tab.bounding_box(css(".diagram .drawing")) }

test "a fitting or a pipe that's tabbed to comes into the frame, at the same zoom" {
  set_time_limit(120s)
  (tool, target) = each((Tool.inspect, "IJ-101"), (Tool.section, "Pipe F-800.4"))
  tab = zoomed_in(1440, 860, 1)
  width = picture(tab).width.round()
  tab.click(tool.label)
  tab_to(tab, target)
  expect is_inside(tab.bounding_box(target), frame(tab)) and picture(tab).width.round() == width
}

fn middle(box: BoundingBox) -> BoundingBox {
  BoundingBox { x: box.x + box.width / 2.0, y: box.y + box.height / 2.0, width: 0.0, height: 0.0 }
}

// Of a pipe that's too long for the frame, the middle of a straight part will do.
fn expect_focus_in_sight(tab: BrowserTab, window: BoundingBox) {
  (whole, outer) = (tab.bounding_box(css(".drawing :focus")), frame(tab))
  parts: List<BoundingBox> = if whole.width < outer.width and whole.height < outer.height {
    [whole]
  } else {
    tab.bounding_boxes(css(".pipe-target:focus rect")).map(middle)
  }

  buttons = tab.bounding_box(css(":has(> [aria-label='Zoom in'])"))
  expect parts.any(
    it => is_inside(it, outer) and is_inside(it, window) and not middle(it).overlaps(buttons)
  )
}

test "all that Tab comes to on the drawing is in sight, in a wide window or a low one" {
  set_time_limit(240s)
  (tool, count) =
    each((Tool.inspect, alder_fen.fittings.size), (Tool.section, alder_fen.pipes.size))
  (width, height, times) = each((1440, 860, 1), (800, 400, 3))
  window = BoundingBox { x: 0.0, y: 0.0, width: F64(width), height: F64(height) }
  tab = zoomed_in(width, height, times)
  tab.set_frame_rate(10)
  picture_width = picture(tab).width.round()
  tab.click(tool.label)
  tab_to(tab, if tool == :inspect { "TP-100" } else { "Pipe G-100.1" })
  for step in 0..count {
    if step > 0 { tab.press("tab") }
    wait(500ms)
    expect_focus_in_sight(tab, window)
  }

  expect picture(tab).width.round() == picture_width
}

test "a click on something at the frame's edge doesn't move the drawing, even after a key" {
  tab = zoomed_in(1440, 860, 1)
  tab.click(each(Tool.boundary, Tool.section).label)
  tab.press("tab")
  before = picture(tab)
  for (x, y) in [(330.0, 495.0), (330.0, 570.0)] {
    tab.point_at(css(".diagram .drawing"), x, y)
    tab.pointer_down()
    tab.pointer_up()
    wait(1s)
    expect picture(tab) == before
  }

  expect tab.is_enabled("Undo")
}

test "the caption stays with the focus while the drawing moves under a resting pointer" {
  set_time_limit(120s)
  tab = zoomed_in(1440, 860, 2)
  tab.click("Name section")
  tab.point_at(css(".diagram"), 60.0, 300.0)
  tab_to(tab, "Pipe G-100.1")
  for pipe in alder_fen.pipes[1..40] {
    tab.press("tab")
    wait(500ms)
    expect tab.texts(css(".pipe-caption")).any(it => it.contains(pipe.segment.id))
  }
}
