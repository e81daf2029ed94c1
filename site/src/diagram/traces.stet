// Findings, as they're shown on the drawing.
import ../desk
import ../meeting
import ../rules/links { Link }
import ./paths

// Outlines the finding that the chair has asked to see.
pub view Outline() {
  path = paths.of_segments(desk.traced else return)

  <path class="traced" d={path}/>
  <path class="traced-inside" d={path}/>
}

pub view OpenRoutes(links: [Link]) {
  for link in links.filter(it => it.is_open) {
    path = paths.of_route(meeting.survey.coloring.piping, link.route)
    <g class="open-route"><path d={path}/><path class="dashes" d={path}/></g>
  }
}
