// The part of the drawing round one highlighted section, for that section's worksheet.
import ../rules/geometry { Area }
import ../rules/station { sheet }
import ../rules/survey { Summary }
import ./backdrop { Paper, Pipework }
import ./paths
import ./tagged { Tagged }
import ./traces { OpenRoutes }
import ./wash { Gap }

pub view Plate(summary: Summary) {
  area = surroundings(summary.segments)

  <svg
    class="drawing"
    viewBox="{area.left} {area.top} {area.width()} {area.height()}"
    role="img"
    aria-label="The drawing, with {summary.section.name} highlighted"
  >
    <Paper/>
    for segment in 0..sheet.pipes.size {
      <Gap segment={segment}/>
      if summary.segments.has(segment) {
        <path class="wash" d={paths.of_segment(segment)} color={summary.section.color.ink}/>
      }
    }
    <Pipework/>
    <OpenRoutes links={summary.links}/>
    for fitting in sheet.fittings {
      <g class.elsewhere={not summary.has_fitting(fitting.tag)}>
        <Tagged fitting={fitting} is_lowest={summary.is_lowest(fitting.tag)}/>
      </g>
    }
  </svg>
}

// A narrow section gets more of the sheet on each side, so that it isn't blown up to fill the page.
fn surroundings(segments: [Int]) -> Area {
  var area = Area { left: station.width, top: station.height, right: 0, bottom: 0 }
  for point in segments.flat_map(segment => sheet.pipes[segment].points) { area.include(point) }
  area = area.grown(60)
  width = (area.width() + 80).clamp(860, station.width)
  left = ((area.left + area.right - width) / 2).clamp(0, station.width - width)
  Area { ..area, left, right: left + width }
}
