// What the page tests do over and over.
import json
import test_tabs { BrowserTab, TestFile, css, open_tab, wait }
import ./rules/review { Color, Review }
import ./rules/station { alder_fen }

// A file that the page saved before it knew of set points or breaks. It's that page's example, with
// a boundary at HV-506 and Low-pressure outlet reviewed.
pub const saved_before_breaks: Str = embed "fixtures/before_breaks.json"

pub fn open_blank_review() -> BrowserTab {
  tab = open_tab("/")
  tab.click("Start a blank review")
  tab
}

pub fn open_review(review: Review) -> BrowserTab {
  tab = open_tab("/")
  tab.store(:unsent, "review", json.encode(review))
  tab.reload()
  tab
}

pub fn click_fitting(tab: BrowserTab, tag: Str) {
  tab.click(css(".fitting-target[aria-label='{tag}'] .symbol"))
}

pub fn click_pipe(tab: BrowserTab, id: Str) {
  tab.click(css("[aria-label='Pipe {id}'] rect:last-child"))
}

pub fn toggle_boundaries(tab: BrowserTab, tags: [Str]) {
  tab.click("Mark boundary")
  for tag in tags { click_fitting(tab, tag) }
}

pub fn start_section(tab: BrowserTab, seed: Str) {
  tab.click("Name section")
  click_pipe(tab, seed)
}

pub fn name_section(tab: BrowserTab, seed: Str, name: Str) {
  start_section(tab, seed)
  enter(tab, "Section name", name)
}

pub fn enter(tab: BrowserTab, field: Str, text: Str) {
  tab.type(field, text)
  tab.press("enter")
}

pub fn rate(tab: BrowserTab, tag: Str, figure: Str) {
  tab.click("Inspect and pin")
  click_fitting(tab, tag)
  enter(tab, "Rating (barg)", figure)
  tab.click("Back")
}

pub fn set_at(tab: BrowserTab, tag: Str, figure: Str) {
  tab.click("Inspect and pin")
  click_fitting(tab, tag)
  enter(tab, "Set at (barg)", figure)
  tab.click("Back")
}

pub fn pin_concern(tab: BrowserTab, tag: Str, severity: Str, text: Str) {
  tab.click("Inspect and pin")
  click_fitting(tab, tag)
  tab.type("New concern", text)
  tab.type("Severity", severity)
  tab.click("Pin concern")
}

pub fn show_list(tab: BrowserTab, name: Str) { tab.click(css("[role=tab]", showing: name)) }

pub fn set_aside(tab: BrowserTab, branch: Str, reason: Str) {
  show_list(tab, "Findings")
  tab.click("Set aside {branch}")
  tab.type("Reason", reason)
  tab.click(css("dialog button", text: "Set aside"))
}

pub fn open_section(tab: BrowserTab, name: Str) {
  show_list(tab, "Sections")
  tab.press("escape")
  tab.click(css(".entry", showing: name))
}

pub fn operate_at(tab: BrowserTab, section: Str, figure: Str) {
  open_section(tab, section)
  enter(tab, "Operates at (barg)", figure)
}

pub fn open_file(tab: BrowserTab, contents: [u8]) {
  tab.add_file("review.json", "application/json", contents)
  tab.type(css("input[type=file]"), "review.json")
}

// Downloads the worksheets that are on show, and returns just those files.
pub fn download_worksheets(tab: BrowserTab, count: Int) -> List<TestFile> {
  earlier = tab.downloads().size
  tab.click("Download {count} {if count == 1 { "CSV file" } else { "CSV files" }}")

  // Only ten downloads can begin at once, and the rest wait their turn.
  wait(2s)
  tab.downloads()[earlier..]
}

// The set points that the drawing shows.
pub fn set_points(tab: BrowserTab) -> List<Text> { tab.texts(css(".fitting-target .set-point")) }

// The segments that the drawing shows in a color.
pub fn colored(tab: BrowserTab, color: Color) -> List<Text> {
  alder_fen.pipes
    .map(pipe => pipe.segment.id)
    .filter(id => tab.count(css(".wash[data-segment='{id}'][color='{color.ink}']")) == 1)
}
