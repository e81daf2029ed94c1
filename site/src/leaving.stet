// Looks after the work that isn't stored yet, when the page or a part of it is about to go.
import browser
import router
import ./meeting
import ./panel/concerns
import ./panel/set_aside

// A field is recorded when it loses the focus, but not if it's taken away while it still has it.
pub fn record_typing() {
  if document.active_element is some(element) { element.blur() }
}

task record_before_leaving {
  loop {
    await Window.wait_for(["beforeunload", "pagehide"])
    record_typing()
  }
}

task ask_before_leaving {
  run while concerns.has_drafts or set_aside.has_draft or meeting.is_unsaved

  await router.ask_before_leaving("Some of your work hasn't been saved. Leave anyway?")
}
