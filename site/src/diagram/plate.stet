// A still copy of the drawing with one section highlighted, for that section's worksheet.
import ../rules/station { sheet }
import ../rules/survey { Summary }
import ./backdrop { Paper, Pipework }
import ./paths
import ./tagged { Tagged }
import ./traces { OpenRoutes }
import ./wash { Gap }

pub view Plate(summary: Summary) {
  <svg
    class="drawing"
    viewBox="0 0 {station.width} {station.height}"
    role="img"
    aria-label="The drawing, with {summary.section.name} highlighted"
  >
    <Paper/>
    for segment in 0..sheet.pipes.size {
      <Gap segment={segment}/>
      if summary.segments.has(segment) {
        <path class="wash" d={paths.of_segment(segment)} color={summary.section.color.ink}/>
      }
    }
    <Pipework/>
    <OpenRoutes links={summary.links}/>
    for fitting in sheet.fittings {
      <g class.elsewhere={not summary.has_fitting(fitting.tag)}><Tagged fitting={fitting}/></g>
    }
  </svg>
}
