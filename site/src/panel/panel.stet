// The panel beside the drawing.
import ../desk
import ../rules/station { sheet }
import ./agenda { Agenda }
import ./fitting_card { FittingCard }
import ./section_card { SectionCard }

pub view Panel() {
  <aside class="panel" aria-label="Review" tabindex="-1">
    if desk.open_tag is some(tag) and sheet.fitting(tag) is some(fitting) {
      <FittingCard key={tag} fitting={fitting}/>
    } else if desk.open_summary is some(summary) {
      <SectionCard key={summary.section.seed} summary={summary}/>
    } else {
      <Agenda/>
    }
  </aside>
}
