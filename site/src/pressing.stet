// A press on a control takes the focus from a field, and recording that field can move all that's
// below it. The release would then miss. So a field waits here until the click, and is recorded
// just before the control acts.
//
// An `on.pointerdown` on anything but a <button>, such as a label, stops a field waiting for a
// mouse. Stet runs the field's `on.change` ahead of that handler, and so before the mousedown that
// tells this file of the press. The drawing has such handlers, but no field moves the drawing.
import browser

var is_under_way = false

pub fn watch(page: HTMLElement) {
  // A tap sends both of these too.
  page.on_mousedown(event => @is_under_way = leads_to_click(event), capture: true)
  page.on_click(_ => @is_under_way = false, capture: true)
}

// A select opens as the press begins, and the page may never hear of the release.
fn leads_to_click(event: MouseEvent) -> Bool {
  control = event.target?.as<Element>()?.closest("button, label, [role=button], select")
  event.button == 0 and control?.matches("select") == false
}

// A press that's dragged away or interrupted has no click.
task end_without_click {
  run while @is_under_way

  await Window.wait_for(["mouseup", "pointerup", "pointercancel", "contextmenu", "blur"])

  // An ordinary press ends with a release too, just ahead of its click. The shortest sleep lets
  // that click come first, so that the card can't change between the two.
  await sleep(1ms)
  @is_under_way = false
}

// For a field whose entry can move the card. It shows `shown`, and calls `hold` before it records.
pub helper field<T: Copy + Owned>(recorded: T) {
  var waiting: T? = none

  pub live shown: T = @waiting else recorded

  // Waits for the end of any press. What was typed stays on show meanwhile.
  pub fn hold(typed: T) {
    @waiting = some(typed)
    if @is_under_way { await until not @is_under_way }
    @waiting = none
  }
}

// A button whose meaning can be turned into its opposite by the field that its own press records.
// It acts on what it said as the press began, and sends whether it was on then.
pub view Toggle(is_on: Bool, on.press: Bool, children: view(), ...button) {
  var was_on_at_press = false

  <button
    on.mousedown={@was_on_at_press = is_on}
    on.click={
      // A key makes a click with no press. The second click of a double click would take back the
      // first.
      if event.click_count == 0 {
        on.press(is_on)
      } else if event.click_count == 1 {
        on.press(@was_on_at_press)
      }
    }
    ...
  >
    children()
  </button>
}
