// A click or a tap acts on what was pressed, though it also records a field and so moves the card.
import test_tabs { BrowserTab, becomes_true, css, open_blank_tab, open_tab, wait }
import ./steps { enter, open_file, open_section }

with test_tabs

type Pointer = mouse | finger

fn open_card(
  section: Str,
  pointer: Pointer,
  height: Int = 900,
  browser: Str = "tab",
) -> BrowserTab {
  tab = open_blank_tab(browser: browser)
  if pointer == :finger { tab.add_touch_screen() }
  tab.resize(1440, height)
  tab.visit("/")
  open_section(tab, section)
  tab
}

fn press(tab: BrowserTab, pointer: Pointer, target: Str) {
  match pointer {
    :mouse => tab.click(target)
    :finger => tab.tap(target)
  }
}

// Once a card is scrolled, the browser makes up for some of what moves. This needs no scrolling.
const tall = 2400

test "ticking Closed records a half-typed operating pressure, and closes the concern" {
  set_time_limit(120s)
  pointer = each(Pointer.all)
  tab = open_card("Meter runs", pointer)
  tab.type("Operates at (barg)", "50")
  press(tab, pointer, css(".concerns li:has([aria-label='Go to HV-308']) input"))
  expect tab.value("Operates at (barg)") == "50" and tab.texts(css(".verdict")).size == 2
  expect tab.texts(css(".concerns .closed .link")) == ["HV-308"] and tab.is_visible("Concerns 2")
}

test "following a link records a half-typed rating, and opens that fitting's card" {
  set_time_limit(120s)
  pointer = each(Pointer.all)
  tab = open_card("Preheater", pointer, height: each(900, tall))
  tab.type("Rating of HV-401", "50")
  press(tab, pointer, "Open E-401")
  expect tab.texts(css("[aria-label='HV-401'] .rating")) == ["50"]
  expect tab.is_visible("E-401 · Gas preheater")
}

// There's one of each kind of field. All but the last change the length of Meter runs' card.
const entries: List<(Text, Text)> = [
  ("Operates at (barg)", "50"),
  ("Rating of HV-308", "100"),
  ("Section name", "Meter runs A and B, with their crossover and sample line"),
  ("Design intent", "Measure the gas."),
]

// There's one of each kind of control that's below them.
const controls: List<Text> = [
  "Design intent",
  "Show FL-301",
  css(".finding:has([aria-label='Show FL-301']) .section-chip", showing: "Filters"),
  css(".concerns li:first-child label"),
  css(".concerns li:first-child [aria-label='Edit concern']"),
  css(".fittings th button", showing: "Rating"),
  "Rating of FT-301",
  "Mark as reviewed",
]

test "a press with a field half typed does just what it does after Enter" {
  set_time_limit(120s)
  (pointer, turn) = (each(Pointer.all), each(0..controls.size))
  (field, text) = entries[(turn + Int(pointer)) % entries.size]
  var outcomes = List<(Text, Text?, Bool)>()
  for browser in ["after Enter", "half typed"] {
    tab = open_card("Meter runs", pointer, height: tall, browser: browser)
    enter(tab, "Operates at (barg)", "80")
    tab.type(field, text)
    if browser == "after Enter" { tab.press("enter") }
    press(tab, pointer, controls[turn])
    has_focus = tab.is_visible(controls[turn]) and tab.is_focused(controls[turn])
    outcomes.push((tab.screen(), tab.stored(:unsent, "review"), has_focus))
    tab.close()
  }

  expect outcomes[1] == outcomes[0]
}

test "a figure stays on show during a press, and is recorded even if that's dragged away" {
  tab = open_card("Meter runs", :mouse)
  tab.type("Operates at (barg)", "50")
  tab.hover("Teal")
  tab.pointer_down()
  wait(1s)
  expect tab.value("Operates at (barg)") == "50"
  tab.point_at(css(".top"), 5.0, 5.0)
  tab.pointer_up()
  expect becomes_true(1s, () => tab.count(css(".verdict")) == 2)
  expect tab.attribute("Teal", "aria-pressed") == "false"
}

test "a field that's cleared or renamed stays so during a press" {
  (field, typed) = each(("Operates at (barg)", ""), ("Section name", "Meters"))
  tab = open_card("Meter runs", :mouse)
  tab.type(field, typed)
  tab.hover("Teal")
  tab.pointer_down()
  wait(1s)
  expect tab.value(field) == typed and tab.is_disabled("Undo")
  tab.pointer_up()
  expect tab.value(field) == typed and tab.attribute("Teal", "aria-pressed") == "true"
}

test "on a phone, a tap on the foot of the card signs off the figure that was being typed" {
  tab = open_card("Preheater", :finger)
  tab.resize(390, 844)
  tab.type("Operates at (barg)", "90")
  tab.tap("Mark as reviewed")
  expect tab.value("Operates at (barg)") == "90" and tab.texts(css(".pager .badge")) == ["Reviewed"]
}

test "a saved file has the figure that was being typed" {
  set_time_limit(120s)
  tab = open_card("Meter runs", :mouse)
  tab.type("Operates at (barg)", "50")
  tab.click("Save")
  other = open_tab("/", browser: "laptop")
  open_file(other, tab.downloads()[0].body)
  open_section(other, "Meter runs")
  expect other.value("Operates at (barg)") == "50" and other.is_visible("Findings 8")
}

test "a worksheet has the figure that was being typed, and the breaks that follow from it" {
  set_time_limit(120s)
  tab = open_card("Meter runs", :mouse)
  tab.type("Operates at (barg)", "50")
  tab.click("Worksheet")
  expect tab.texts(css(".worksheet dl > div", showing: "Operates at")) == ["Operates at 50 barg"]
  expect tab.texts(css("[data-title='Pressure breaks'] td:is(:first-child, :nth-child(5))"))
    == ["FL-301", "Unprotected", "NRV-301", "Unprotected"]
}

test "a name that was being typed stays with its own section when the next one opens" {
  set_time_limit(120s)
  tab = open_card("Meter runs", :mouse)
  tab.type("Section name", "Meters")
  tab.click("Next section")
  expect tab.value("Section name") == "Preheater"
  tab.click("All sections")
  expect tab.texts(css(".entry strong"))[2..4] == ["Meters", "Preheater"]
}
