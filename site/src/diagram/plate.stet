// The part of the drawing round one highlighted section, for that section's worksheet.
import ../rules/geometry { Area, Point }
import ../rules/station { alder_fen }
import ../rules/summary { Summary }
import ./backdrop { Paper, Pipework }
import ./paths
import ./shapes { set_point_area, tag_area }
import ./tagged { Tagged }
import ./traces { OpenRoutes }
import ./wash { Clearing }

pub view Plate(summary: Summary) {
  area = surroundings(summary.segments)
  view_box = "{area.left} {area.top} {area.width()} {area.height()}"

  <svg
    class="drawing"
    viewBox={view_box}
    role="img"
    aria-label="The drawing, with {summary.section.name} highlighted"
  >
    // On paper the picture may be wider than its area, and this keeps the sides bare.
    <svg x={area.left} y={area.top} width={area.width()} height={area.height()} viewBox={view_box}>
      <Paper/>
      for segment in 0..alder_fen.pipes.size {
        <Clearing segment={segment}/>
        if summary.segments.has(segment) {
          <path class="wash" d={paths.of_segment(segment)} color={summary.section.color.ink}/>
        }
      }
      <Pipework/>
      <OpenRoutes links={summary.links}/>
      for fitting in alder_fen.fittings {
        <g class.elsewhere={not summary.has_fitting(fitting.tag)}>
          <Tagged fitting={fitting} is_lowest={summary.is_lowest(fitting.tag)}/>
        </g>
      }
    </svg>
  </svg>
}

// A narrow section gets more of the drawing on each side, so it isn't blown up to fill the page.
fn surroundings(segments: [Int]) -> Area {
  var area = Area { left: station.width, top: station.height, right: 0, bottom: 0 }
  for point in segments.flat_map(segment => alder_fen.pipes[segment].points) { area.include(point) }
  area = area.grown(60)
  width = (area.width() + 80).clamp(860, station.width)
  left = ((area.left + area.right - width) / 2).clamp(0, station.width - width)
  uncut(Area { ..area, left, right: left + width })
}

// Widens an area until each piece of writing is wholly inside it or wholly outside.
fn uncut(take area: Area) -> Area {
  while writing.first_where(it => area.overlaps(it) and not area.holds(it)) is some(cut) {
    area.include(Point { x: cut.left, y: cut.top })
    area.include(Point { x: cut.right, y: cut.bottom })
  }

  area
}

const writing: List<Area> = alder_fen.fittings.map(it => tag_area(it).moved(it.at))
  + alder_fen.fittings
    .filter(it => it.kind.has_set_point())
    .map(it => set_point_area(it).moved(it.at))
  + station.captions.map(((text, at)) => Area.around(at, 12 * text.size, 24))
  + [station.legend.grown(2), station.title_block.grown(2)]

test "a picture has its pipe, stays on the drawing and cuts no writing, whichever pipe that is" {
  whole = Area { left: 0, top: 0, right: station.width, bottom: station.height }
  for b, second in alder_fen.pipes {
    for a, first in alder_fen.pipes[..=b] {
      area = surroundings([a, b])
      expect whole.holds(area) and writing.all(it => area.holds(it) or not area.overlaps(it))
      expect (first.points + second.points).all(it => area.holds(Area.around(it, 100, 100)))
    }
  }
}
