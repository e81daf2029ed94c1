// The highlighter's color, which lies under the pipes.
import ../desk
import ../meeting
import ../rules/station { alder_fen }
import ./flow { Stroke }
import ./paths

// In milliseconds for each unit of the drawing.
const pace = 1.3

pub view Wash() {
  live before = meeting.previous.coloring(alder_fen)

  <g aria-hidden="true">
    for segment, pipe in alder_fen.pipes key segment {
      <Clearing segment={segment}/>
      section = meeting.survey.owner(segment)?.section else continue
      stroke = flow.stroke(@before, meeting.survey.coloring, segment) else continue
      <RunningStroke
        key={section.seed}
        stroke={stroke}
        ink={section.color.ink}
        is_faded={desk.spotlight is some(lit) and not lit.has(segment)}
        data-segment={pipe.segment.id}
      />
    }
  </g>
}

view RunningStroke(stroke: Stroke, ink: Literal, is_faded: Bool, ...path) {
  // This keeps its first value, so that a later change doesn't disturb a stroke that's under way.
  var delay = F64(stroke.lead) * pace

  <path
    class="wash running"
    d={stroke.path}
    pathLength="1"
    color={ink}
    class.faded={is_faded}
    style.animation-delay="{@delay}ms"
    style.animation-duration="{F64(stroke.length) * pace}ms"
    ...
  />
}

// Clears the paper round a segment's hops, so that two colors never touch at a crossing.
pub view Clearing(segment: Int) {
  hops = paths.hops_of(segment)

  if not hops.is_empty() { <path class="clearing" d={hops}/> }
}
