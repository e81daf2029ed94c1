// A fitting, with its tag and whatever the meeting has marked on it.
import ../meeting
import ../rules/drawing { Fitting }
import ./shapes { tag_offset }
import ./symbol { Symbol }

pub view Tagged(fitting: Fitting) {
  offset = tag_offset(fitting)

  <g
    transform="translate({fitting.at.x} {fitting.at.y})"
    text-anchor={if fitting.heading.is_upright { "start" } else { "middle" }}
  >
    if meeting.current.boundaries.has(fitting.tag) { <circle class="boundary" r="17"/> }
    <Symbol kind={fitting.kind} heading={fitting.heading}/>
    <text class="tag" x={offset.x} y={offset.y}>{fitting.tag}</text>
  </g>
}
