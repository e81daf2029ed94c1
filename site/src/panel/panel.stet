// The panel beside the drawing.
import ../desk
import ./agenda { Agenda }
import ./section_card { SectionCard }

pub view Panel() {
  <aside class="panel" aria-label="Review" tabindex="-1">
    if desk.open_summary is some(summary) {
      <SectionCard key={summary.section.seed} summary={summary}/>
    } else {
      <Agenda/>
    }
  </aside>
}
