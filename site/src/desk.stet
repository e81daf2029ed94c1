// What the chair is holding and looking at. None of this is saved.
import widgets/toasts
import ./meeting
import ./rules/drawing { Fitting }
import ./rules/station { sheet }

pub table Tool | label: Str        | hint: Str {
  inspect      | "Inspect and pin" | "Click a valve or a meter to pin a rating or a concern, or a pipe to open its section."
  boundary     | "Mark boundary"   | "Click a ringed valve or flange to stop the color there. Click it again to let the color through."
  section      | "Name section"    | "Click a pipe to start a new section. Its color runs until it meets a boundary."
}

pub var tool = Tool.inspect

pub fn pick_up(picked: Tool) { @tool = picked }

pub fn press_fitting(fitting: Fitting) {
  match @tool {
    :inspect => {}
    :boundary => toggle_boundary(fitting)
    :section => toasts.show("To name a section, click the pipe beside {fitting.tag}.")
  }
}

pub fn press_pipe(segment: Int) {
  match @tool {
    :inspect => {}
    :boundary => toasts.show("A boundary goes at a valve or a flange. Click one that has a ring.")
    :section => name_section(segment)
  }
}

pub fn toggle_boundary(fitting: Fitting) {
  if fitting.kind.can_be_boundary {
    meeting.change(it => it.toggle_boundary(fitting))
  } else {
    toasts.show("A boundary can't go through {fitting.tag}. Mark a valve or a flange beside it.")
  }
}

// A new section is called after its line, until the chair thinks of something better.
pub fn name_section(segment: Int) {
  seed = sheet.pipes[segment].segment.id
  meeting.change(it => it.add_section(seed, sheet.line_of(segment).service))
}
