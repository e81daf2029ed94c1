// The drawing that the meeting works on.
import extra/zoomable { Zoomable }
import ../rules/drawing { Fitting }
import ../rules/station { sheet }
import ./backdrop { Paper, Pipework }
import ./shapes { tag_offset }
import ./symbol { Symbol }

pub view Diagram() {
  <Zoomable label="Piping diagram" fills={true} wheel_zooms={true} most={4.0}>
    <svg class="drawing" viewBox="0 0 {station.width} {station.height}">
      <Paper/>
      <Pipework/>
      for fitting in sheet.fittings { <Tagged fitting={fitting}/> }
    </svg>
  </Zoomable>
}

view Tagged(fitting: Fitting) {
  offset = tag_offset(fitting)

  <g
    transform="translate({fitting.at.x} {fitting.at.y})"
    text-anchor={if fitting.heading.is_upright { "start" } else { "middle" }}
  >
    <Symbol kind={fitting.kind} heading={fitting.heading}/>
    <text class="tag" x={offset.x} y={offset.y}>{fitting.tag}</text>
  </g>
}
