// The panel beside the drawing.
import widgets/tabs
import ../desk { Tab }
import ../meeting
import ../rules/pins { by_urgency }
import ../rules/station { alder_fen }
import ../rules/tally
import ./agenda { Agenda }
import ./concerns { ConcernList }
import ./findings { Findings }
import ./fitting_card { FittingCard }
import ./section_card { SectionCard }

pub view Panel() {
  <aside class="panel" aria-label="Review" tabindex="-1">
    <tabs.Tabs
      id="lists"
      aria-label="Lists"
      items={Tab.all}
      selected={desk.tab}
      on.select={desk.show(value)}
    >
      view label(tab) { "{tab.label} " <span class="badge">{count(tab)}</span> }
    </tabs.Tabs>
    <tabs.Panel id="lists">
      if desk.open_tag is some(tag) and alder_fen.fitting(tag) is some(fitting) {
        <FittingCard key={tag} fitting={fitting}/>
      } else {
        match desk.tab {
          :sections => <Sections/>
          :findings => <Findings/>
          :concerns => <AllConcerns/>
        }
      }
    </tabs.Panel>
  </aside>
}

fn count(tab: Tab) -> Int {
  match tab {
    :sections => meeting.current.sections.size
    :findings => tally.count_findings(meeting.survey)
    :concerns => meeting.current.concerns.count(concern => not concern.is_closed)
  }
}

view Sections() {
  if desk.open_summary is some(summary) {
    <SectionCard key={summary.section.seed} summary={summary}/>
  } else {
    <Agenda/>
  }
}

view AllConcerns() {
  <div class="page">
    if meeting.current.concerns.is_empty() {
      <p class="empty">
        "No concerns yet. Choose “Inspect and pin”, and click a valve or a meter."
      </p>
    }
    <ConcernList concerns={by_urgency(meeting.current.concerns)}/>
  </div>
}
