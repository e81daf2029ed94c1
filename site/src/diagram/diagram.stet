// The drawing that the meeting works on.
import extra/zoomable { Zoomable }
import ../desk
import ../rules/station { sheet }
import ./backdrop { Paper, Pipework }
import ./targets { FittingTarget, PipeTarget, Preview }
import ./wash { Wash }

pub view Diagram() {
  <div class="diagram" data-tool={desk.tool.name}>
    <Zoomable label="Piping diagram" fills={true} wheel_zooms={true} most={5.0}>
      <svg class="drawing" viewBox="0 0 {station.width} {station.height}">
        <Paper/>
        <Wash/>
        <Preview/>
        <Pipework/>
        for segment in 0..sheet.pipes.size { <PipeTarget segment={segment}/> }
        for fitting in sheet.fittings { <FittingTarget fitting={fitting}/> }
      </svg>
    </Zoomable>
  </div>
}
