// What the chair is holding and looking at. None of this is saved.
import widgets/toasts
import ./meeting
import ./rules/drawing { Fitting }
import ./rules/review { Section }
import ./rules/station { alder_fen }
import ./rules/summary { Summary }
import ./rules/tally

pub table Tool | label: Str        | hint: Str {
  inspect      | "Inspect and pin" | "Click a valve or a meter to pin a rating or a concern, or a pipe to open its section."
  boundary     | "Mark boundary"   | "Click a ringed valve or flange to stop the color there. Click it again to let the color through."
  section      | "Name section"    | "Click a pipe to start a new section. Its color runs until it meets a boundary."
}

pub table Tab | label: Str {
  sections    | "Sections"
  findings    | "Findings"
  concerns    | "Concerns"
}

pub var tool = Tool.inspect
pub var tab = Tab.sections

// This may name a section that has since gone, and then none is open.
var open_seed: Text? = none

pub live open_summary: Summary? =
  meeting.survey.summaries.first_where(it => it.section.seed == @open_seed)

// A fitting's card covers whatever else the panel was showing.
pub var open_tag: Text? = none

// Several breaks may put the same pipe at risk, so a break is known by its tag. A gap may have
// just the pipe of another finding.
pub type Trace = pipe(List<Int>) | pressure_break(Text) | gap(List<Int>)

// A finding is traced only for as long as it stands.
var asked_to_trace: Trace? = none

pub live traced: List<Int>? = match @asked_to_trace {
  some(:pipe(segments)) if tally.has_finding(meeting.survey, segments) => segments
  some(:pressure_break(tag)) => meeting.survey.breaks.first_where(it => it.tag == tag)?.risk.pipe
  some(:gap(segments)) if meeting.survey.unchecked_gaps.any(it => it.segments == segments) =>
    segments
  else => none
}

pub live shown_trace: Trace? = if @traced is none { none } else { @asked_to_trace }

// The segments that stand out, while the color on the rest fades.
pub live spotlight: List<Int>? = if @traced is not none {
  @traced
} else if @tool == :section or @tab != :sections {
  none
} else {
  @open_summary?.segments
}

// Gets ready for another review. An empty one begins with its boundaries.
pub fn clear() {
  close_section()
  @tool = if meeting.current.sections.is_empty() { :boundary } else { :inspect }
}

pub fn pick_up(picked: Tool) { @tool = picked }

pub fn show(chosen: Tab) {
  @tab = chosen
  @open_tag = none
  @asked_to_trace = none
}

pub fn toggle_trace(trace: Trace) {
  @asked_to_trace = if @shown_trace == trace { none } else { trace }
}

pub fn show_finding(segments: [Int]) {
  show(:findings)
  toggle_trace(:pipe(segments))
  Window.scroll_into_view("traced-finding")
}

pub fn press_fitting(fitting: Fitting) {
  match @tool {
    :inspect => open_fitting(fitting.tag)
    :boundary => toggle_boundary(fitting)
    :section => toasts.show("To name a section, click the pipe beside {fitting.tag}.")
  }
}

pub fn press_pipe(segment: Int) {
  match @tool {
    :inspect => inspect_pipe(segment)
    :boundary => toasts.show("A boundary goes at a valve or a flange. Click one that has a ring.")
    :section => name_section(segment)
  }
}

fn inspect_pipe(segment: Int) {
  if meeting.survey.owner(segment) is some(owner) {
    open_section(owner.section.seed)
  } else if meeting.survey.unassigned.first_where(it => it.has(segment)) is some(branch) {
    show_finding(branch)
  } else if meeting.survey.asides.first_where(it => it.segments.has(segment)) is some(aside) {
    show_finding(aside.segments)
  }
}

pub fn toggle_boundary(fitting: Fitting) {
  if fitting.kind.can_be_boundary {
    meeting.change(it => it.toggle_boundary(fitting))
  } else {
    toasts.show("A boundary can't go through {fitting.tag}. Mark a valve or a flange beside it.")
  }
}

// A new section is called after its line, until the chair thinks of something better.
pub fn name_section(segment: Int) {
  seed = alder_fen.pipes[segment].segment.id
  meeting.change(it => it.add_section(seed, alder_fen.line_of(segment).service))
  open_section(seed)
  Window.focus("section-name")
}

pub fn open_fitting(tag: Str) {
  @open_tag = tag
  Window.focus("leave-fitting")
}

pub fn close_fitting() { @open_tag = none }

pub fn open_section(seed: Str) {
  show(:sections)
  @open_seed = seed
}

pub fn close_section() {
  show(:sections)
  @open_seed = none
}

// Goes to the next section or the previous one, and wraps round at the ends of the agenda.
pub fn turn_page(step: Int) {
  sections = meeting.current.sections
  if sections.is_empty() { return }
  position = if @open_summary is some(summary) { summary.number - 1 + step } else { min(step, 0) }
  open_section(sections[position.floor_mod(sections.size)].seed)
}

pub fn remove_section(section: Section) {
  meeting.change(it => it.remove_section(section.seed))
  toasts.show("Removed “{section.name}”. Its boundaries and pins are still there.")
}
