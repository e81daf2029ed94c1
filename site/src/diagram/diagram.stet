// The drawing that the meeting works on.
import browser
import extra/zoomable { Zoom, Zoomable }
import ../desk
import ../meeting
import ../rules/station { alder_fen }
import ./backdrop { Paper, Pipework }
import ./framing
import ./names { Names }
import ./targets { FittingTarget, PipeCaption, PipeTarget, Preview }
import ./traces { OpenRoutes, Outline }
import ./wash { Wash }

pub view Diagram() {
  var zoom = Zoom()

  // A click gives the focus too, but not visibly.
  fn follow_focus(handle: EventHandle) {
    target = browser.event_of(handle)?.target?.as<Element>() else return
    drawing = target.closest(".drawing") else return
    if not target.matches(":focus-visible") { return }
    @zoom = framing.showing(@zoom, drawing, target)
    Window.scroll_into_view("diagram")
  }

  <div
    id="diagram"
    class="diagram"
    data-tool={desk.tool.name}
    on.focusin={follow_focus(event.handle)}
  >
    <Zoomable label="Piping diagram" zoom={edit @zoom} fills={true} wheel_zooms={true} most={5.0}>
      <svg class="drawing" viewBox="0 0 {station.width} {station.height}">
        <Paper/>
        <Outline/>
        <Wash/>
        <Preview/>
        <Pipework/>
        <OpenRoutes links={meeting.survey.links}/>
        for segment in 0..alder_fen.pipes.size { <PipeTarget segment={segment}/> }
        <Names on.pick={desk.open_section(value)}/>
        for fitting in alder_fen.fittings { <FittingTarget fitting={fitting}/> }
      </svg>
    </Zoomable>
    <PipeCaption/>
  </div>
}
