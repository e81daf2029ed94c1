// The drawing that the meeting works on.
import extra/zoomable { Zoomable }
import ../desk
import ../meeting
import ../rules/station { sheet }
import ./backdrop { Paper, Pipework }
import ./names { Names }
import ./targets { FittingTarget, PipeCaption, PipeTarget, Preview }
import ./traces { OpenRoutes, Outline }
import ./wash { Wash }

pub view Diagram() {
  <div class="diagram" data-tool={desk.tool.name}>
    <Zoomable label="Piping diagram" fills={true} wheel_zooms={true} most={5.0}>
      <svg class="drawing" viewBox="0 0 {station.width} {station.height}">
        <Paper/>
        <Outline/>
        <Wash/>
        <Preview/>
        <Pipework/>
        <OpenRoutes links={meeting.findings.links}/>
        for segment in 0..sheet.pipes.size { <PipeTarget segment={segment}/> }
        <Names on.pick={desk.open_section(value)}/>
        for fitting in sheet.fittings { <FittingTarget fitting={fitting}/> }
      </svg>
    </Zoomable>
    <PipeCaption/>
  </div>
}
