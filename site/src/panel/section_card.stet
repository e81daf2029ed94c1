// The section that the meeting is discussing.
import browser
import icons { Icon }
import ../desk
import ../meeting
import ../pressing
import ../rules/review { Color, Section, SectionChange }
import ../rules/sign_offs
import ../rules/station { alder_fen }
import ../rules/summary { Summary }
import ../wording
import ../worksheets/preview
import ./badges { StatusBadge, Swatch }
import ./concerns { ConcernList }
import ./findings { Breaks, Gaps, Links }
import ./ratings { LowestRating, RatingTable }

pub view SectionCard(summary: Summary) {
  section = summary.section

  <div class="page">
    <Pager summary={summary}/>
    <div class="title-row">
      <Swatch summary={summary}/>
      <NameField section={section}/>
      <button
        class="ghost icon"
        aria-label="Remove section"
        data-tip="Remove section"
        on.click={desk.remove_section(section)}
      >
        <Icon name={icons.trash_2}/>
      </button>
    </div>
    <Colors section={section}/>
    <LowestRating summary={summary}/>
    if wording.revisions(summary) is some(revisions) { <p class="alert warning">{revisions}</p> }
    // Nothing else on the card follows from this, so recording it moves nothing and needn't wait.
    <label>
      "Design intent"
      <textarea
        rows="2"
        maxlength="1000"
        placeholder="What is this section meant to do?"
        value={section.intent}
        on.change={change(section, :intent(value))}
      ></textarea>
    </label>
    <Boundaries summary={summary}/>
    <Breaks breaks={summary.breaks}/>
    <Gaps gaps={summary.unchecked_gaps}/>
    <Links heading="Bypasses" links={summary.links}/>
    <h3>"Concerns"</h3>
    if summary.concerns.is_empty() { <p class="muted">"None yet. Open a fitting to pin one."</p> }
    <ConcernList concerns={summary.concerns}/>
    <h3>"Fittings"</h3>
    <RatingTable summary={summary}/>
    <SignOff summary={summary}/>
  </div>
}

fn change(section: Section, what: SectionChange) {
  meeting.change(it => it.change_section(section.seed, what))
}

view NameField(section: Section) {
  // The card's breaks and bypasses have the name too, so a new one can change its length.
  live field = pressing.field(section.name)

  <input
    id="section-name"
    aria-label="Section name"
    maxlength="60"
    autocomplete="off"
    value={@field.shown}
    on.focus={select_text(event.handle)}
    on.change={
      await @field.hold(value)
      change(section, :name(value))
    }
  />
}

// A new section's name is only a suggestion, so typing replaces it.
fn select_text(handle: EventHandle) {
  if browser.event_of(handle)?.target?.as<HTMLInputElement>() is some(field) { field.select() }
}

view Pager(summary: Summary) {
  count = meeting.current.sections.size

  <div class="pager">
    <button class="ghost small" on.click={desk.close_section()}>
      <Icon name={icons.arrow_left}/>"All sections"
    </button>
    <StatusBadge status={summary.status}/>
    <span class="muted end">"{summary.number} of {count}"</span>
    <Turn id="previous-section" step={-1} aria-label="Previous section" disabled={count == 1}/>
    <Turn id="next-section" step={1} aria-label="Next section" disabled={count == 1}/>
  </div>
}

// Each section has a card of its own, so the focus is handed on to the same button in the next one.
view Turn(id: HtmlName, step: Int, ...button) {
  <button
    id={id}
    class="ghost icon small"
    data-allow-double-press=""
    on.click={
      desk.turn_page(step)
      Window.focus(id)
    }
    ...
  >
    <Icon name={if step < 0 { icons.chevron_left } else { icons.chevron_right }}/>
  </button>
}

view Colors(section: Section) {
  <div class="colors" role="group" aria-label="Color">
    for color in Color.all {
      <button
        class="plain"
        aria-label={color.label}
        aria-pressed={color == section.color}
        style.background-color={color.ink}
        on.click={change(section, :color(color))}
      ></button>
    }
  </div>
}

view Boundaries(summary: Summary) {
  if summary.borders.is_empty() { return }
  <h3>"Beyond its boundaries"</h3>
  <dl class="borders">
    for border in summary.borders {
      <dt>{border.tag}</dt>
      <dd>{wording.beyond(meeting.survey, border)}</dd>
    }
  </dl>
}

view SignOff(summary: Summary) {
  is_reviewed = summary.status == :reviewed

  <footer class="sign-off">
    <button on.click={preview.open(summary.section.seed)}>
      <Icon name={icons.file_text}/>"Worksheet"
    </button>
    <pressing.Toggle
      is_on={is_reviewed}
      class.primary={not is_reviewed}
      disabled={summary.status == :open}
      on.press={if value { change(summary.section, :reopened) } else { mark_as_reviewed(summary) }}
    >
      if is_reviewed { "Reopen section" } else { <Icon name={icons.check}/>"Mark as reviewed" }
    </pressing.Toggle>
  </footer>
}

// A sign-off vouches for the figures that were shown, and not for any that another tab has
// recorded.
fn mark_as_reviewed(summary: Summary) {
  segments = summary.segments.map(index => alder_fen.pipes[index].segment.id)
  figures =
    sign_offs.figures(alder_fen, meeting.current, summary.section, segments, meeting.survey.breaks)
  change(summary.section, :reviewed(segments, figures))
}
