// A press on a control takes the focus from a field, and recording that field can move all that's
// below it. The release would then miss. So a field waits here until the click, and is recorded
// just before the control acts.
import browser

var is_under_way = false

pub fn watch(page: HTMLElement) {
  // A tap sends both of these too.
  page.on_mousedown(event => @is_under_way = leads_to_click(event), capture: true)
  page.on_click(_ => @is_under_way = false, capture: true)
}

// A select opens as the press begins, and the page may never hear of the release.
fn leads_to_click(event: MouseEvent) -> Bool {
  control = event.target?.as<Element>()?.closest("button, label, [role=button], select")
  event.button == 0 and control?.matches("select") == false
}

// A press that's dragged away or interrupted has no click.
task end_without_click {
  run while @is_under_way

  await Window.wait_for(["mouseup", "pointerup", "pointercancel", "contextmenu", "blur"])
  await sleep(1ms)
  @is_under_way = false
}

pub fn wait_for_click() {
  if @is_under_way { await until not @is_under_way }
}
