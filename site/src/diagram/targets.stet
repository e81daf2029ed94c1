// What can be clicked on the drawing.
import ../desk
import ../meeting
import ../rules/coloring { spread }
import ../rules/drawing { Fitting }
import ../rules/geometry { legs }
import ../rules/station { alder_fen }
import ./paths
import ./tagged { Tagged }

// The pipe that the pointer or the keyboard's focus came to last, while it's still there.
var pointed: Int? = none

// The drawing follows the focus, and so passes under a pointer that's at rest. That doesn't count.
var is_by_pointer = false

fn point_away(segment: Int) {
  if @pointed == segment { @pointed = none }
}

fn description(segment: Int) -> Text {
  bare = if meeting.pipe_out_of_scope.has(segment) { "out of scope" } else { "unassigned" }
  owner = meeting.survey.owner(segment)?.title() else bare
  "{alder_fen.line_of(segment).service}, {alder_fen.pipes[segment].segment.id} ({owner})"
}

pub view PipeCaption() {
  if @pointed is some(segment) { <p class="pipe-caption">{description(segment)}</p> }
}

// Shows the pipe that a section would get, if it were named at the pipe that's pointed to.
pub view Preview() {
  segment = @pointed else return

  if desk.tool != :section { return }

  now = meeting.survey.coloring
  trial = spread(now.piping, now.seeds + [alder_fen.pipes[segment].segment.id])

  <path class="wash preview" d={paths.of_segments(trial.members(now.seeds.size))}/>
}

pub view PipeTarget(segment: Int) {
  id = alder_fen.pipes[segment].segment.id

  <g
    class="pipe-target"
    role="button"
    aria-label="Pipe {id}"
    aria-description={description(segment)}
    tabindex={if desk.tool == :section { 0 } else { -1 }}
    on.pointermove={if not event.touch { (@pointed, @is_by_pointer) = (segment, true) }}
    on.pointerleave={if @is_by_pointer { point_away(segment) }}
    on.focus={(@pointed, @is_by_pointer) = (segment, false)}
    on.blur={point_away(segment)}
    on.pointerdown={keep_from_zooming(event)}
    on.click={desk.press_pipe(segment)}
    on.keydown.enter.prevent={desk.press_pipe(segment)}
    on.keydown.space.prevent={desk.press_pipe(segment)}
  >
    for i, leg in legs(alder_fen.pipes[segment].points) key i {
      area = leg.area().grown(11)
      <rect x={area.left} y={area.top} width={area.width()} height={area.height()} rx="11"/>
    }
  </g>
}

pub view FittingTarget(fitting: Fitting) {
  is_boundary = meeting.current.boundaries.has(fitting.tag)
  is_offered = desk.tool == :boundary and fitting.kind.can_be_boundary

  <g
    class="fitting-target"
    class.chosen={desk.open_tag == fitting.tag}
    class.offered={is_offered and not is_boundary}
    role="button"
    aria-label={fitting.tag}
    aria-pressed={if is_offered { some(is_boundary) } else { none }}
    data-tip={fitting.name}
    tabindex={if desk.tool == :section { -1 } else { 0 }}
    on.pointerdown={keep_from_zooming(event)}
    on.click={desk.press_fitting(fitting)}
    on.keydown.enter.prevent={desk.press_fitting(fitting)}
    on.keydown.space.prevent={desk.press_fitting(fitting)}
  >
    <circle
      class="halo"
      cx={fitting.at.x}
      cy={fitting.at.y}
      r={if fitting.kind.can_be_boundary { 18 } else { 30 }}
    />
    <Tagged
      fitting={fitting}
      is_lowest={meeting.survey.summaries.any(it => it.is_lowest(fitting.tag))}
    />
  </g>
}

// The frame would take a boundary that's marked and quickly lifted for a double click, and zoom in.
// A finger is let through, since it may be half of a pinch.
fn keep_from_zooming(press: PointerEvent) {
  if not press.touch { press.stop_propagation() }
}
