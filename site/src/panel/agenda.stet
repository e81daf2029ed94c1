// The sections, in the order that the meeting takes them.
import icons { Icon }
import extra/sortable { Sortable }
import ../desk
import ../meeting
import ../review_files
import ../rules/pins { barg }
import ../rules/review { Review }
import ../rules/station { alder_fen }
import ../rules/summary { Summary }
import ../wording
import ./badges { StatusBadge, Swatch }

pub view Agenda() {
  <div class="page">
    if meeting.survey.summaries.is_empty() {
      <FirstSteps/>
    } else {
      <Sortable
        class="agenda"
        label="Sections"
        items={meeting.survey.summaries}
        id={summary => summary.section.seed}
        name={summary => summary.section.name}
        by_handle_only={true}
        on.move={meeting.change(it => it.move_section(value.id, value.before))}
      >
        view row(summary) { <Entry summary={summary}/> }
      </Sortable>
    }
    if meeting.is_example {
      <div class="welcome">
        <h2>"You've joined a meeting halfway"</h2>
        <p>
          "In this example, color has slipped past the regulators along the route in red. Find the valve that needs a boundary, and then name the pipe that's still bare."
        </p>
        <button on.click={review_files.start(Review(alder_fen))}>"Start a blank review"</button>
      </div>
    }
  </div>
}

view Entry(summary: Summary) {
  <button class="plain entry" on.click={desk.open_section(summary.section.seed)}>
    <Swatch summary={summary}/>
    <strong>{summary.section.name}</strong>
    <StatusBadge status={summary.status}/>
    <small>{rating_line(summary)}</small>
    if not wording.warnings(summary).is_empty() { <Flag text="Operates above a rating"/> }
    if not summary.threats.is_empty() {
      <Flag text="At risk from {wording.unprotected_breaks(summary.threats)}"/>
    }
  </button>
}

view Flag(text: Str) {
  <span class="flag danger"><Icon name={icons.triangle_alert}/>{text}</span>
}

fn rating_line(summary: Summary) -> Text {
  lowest = summary.lowest else return "No ratings yet"
  unrated = summary.unrated_count()
  if unrated == 0 { "Lowest {barg(lowest)}" } else { "Lowest {barg(lowest)} · {unrated} unrated" }
}

pub view FirstSteps() {
  <h2>"Divide the station into sections"</h2>
  <ol class="steps">
    <li>
      <strong>"Mark boundaries"</strong>
      " at the valves and flanges where one section ends and the next begins."
    </li>
    <li>
      <strong>"Name what lies between"</strong>
      " by clicking any pipe in it, and watch where the color runs."
    </li>
    <li>
      <strong>"Pin ratings and concerns"</strong>
      " to its valves and meters, and mark it as reviewed."
    </li>
  </ol>
}
