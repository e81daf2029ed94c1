// A click or a tap acts on what was pressed, though it also records a field and so moves the card.
import test_tabs { BrowserTab, css, open_blank_tab }
import ./steps { open_section }

with test_tabs

type Pointer = mouse | finger

fn open_card(section: Str, pointer: Pointer, height: Int = 900) -> BrowserTab {
  tab = open_blank_tab()
  if pointer == :finger { tab.add_touch_screen() }
  tab.resize(1440, height)
  tab.visit("/")
  open_section(tab, section)
  tab
}

fn press(tab: BrowserTab, pointer: Pointer, target: Str) {
  match pointer {
    :mouse => tab.click(target)
    :finger => tab.tap(target)
  }
}

// Once a card is scrolled, the browser makes up for some of what moves. This needs no scrolling.
const tall = 2400

test "ticking Closed records a half-typed operating pressure, and closes the concern" {
  set_time_limit(120s)
  pointer = each(Pointer.all)
  tab = open_card("Meter runs", pointer)
  tab.type("Operates at (barg)", "50")
  press(tab, pointer, css(".concerns li:has([aria-label='Go to HV-308']) input"))
  expect tab.value("Operates at (barg)") == "50" and tab.texts(css(".verdict")).size == 2
  expect tab.texts(css(".concerns .closed .link")) == ["HV-308"] and tab.is_visible("Concerns 2")
}

test "following a link records a half-typed rating, and opens that fitting's card" {
  set_time_limit(120s)
  pointer = each(Pointer.all)
  tab = open_card("Preheater", pointer, height: each(900, tall))
  tab.type("Rating of HV-401", "50")
  press(tab, pointer, "Open E-401")
  expect tab.texts(css("[aria-label='HV-401'] .rating")) == ["50"]
  expect tab.is_visible("E-401 · Gas preheater")
}
