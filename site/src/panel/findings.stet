// What the page has found: bypasses, pressure breaks, gaps, ratings that are too low, and pipe
// that nobody has reviewed or that's out of scope.
import icons { Icon }
import ../desk { Trace }
import ../meeting
import ../rules/breaks { Break }
import ../rules/gaps { Gap }
import ../rules/links { Link }
import ../rules/pins { barg }
import ../rules/station { alder_fen }
import ../wording
import ./badges { SectionChip, VerdictBadge }
import ./set_aside

pub view Findings() {
  survey = meeting.survey
  warned = survey.summaries.filter(it => not wording.warnings(it).is_empty())

  <div class="page">
    <Links heading="Open bypasses" links={survey.open_links()}/>
    <Breaks breaks={survey.breaks}/>
    <Gaps gaps={survey.unchecked_gaps}/>
    if not warned.is_empty() { <h3>"Rated below operating pressure"</h3> }
    for summary in warned key summary.section.seed {
      for warning in wording.warnings(summary) {
        <div class="finding urgent">
          <div class="chips"><SectionChip summary={summary}/></div>
          <p>{warning}</p>
        </div>
      }
    }
    if not survey.idle_boundaries.is_empty() { <h3>"Boundaries that divide nothing"</h3> }
    for boundary in survey.idle_boundaries {
      <Finding title={boundary.tag} trace={:pipe(boundary.sides)}>
        <p>"Color has found a way round, so the same section is on both sides."</p>
      </Finding>
    }
    <Unreviewed/>
    <Links heading="Bypasses across a boundary" links={survey.links.filter(it => not it.is_open)}/>
    <OutOfScope/>
  </div>
}

view Unreviewed() {
  survey = meeting.survey
  waiting = survey.summaries.filter(it => it.status is :waiting | :open)

  <h3>"Unreviewed branches"</h3>
  if survey.is_complete() {
    <p class="alert success">
      "None. {wording.every_pipe(survey)} is in a section that has been reviewed."
    </p>
  }
  for branch in survey.unassigned key branch {
    title = wording.services(branch)
    <Finding title={title} trace={:pipe(branch)}>
      <p>"Unassigned: {wording.segment_ids(branch)}"</p>
      <div class="chips">
        <button class="small" on.click={desk.name_section(alder_fen.longest(branch))}>
          "Name as a section"
        </button>
        if not survey.summaries.is_empty() {
          <button class="small" aria-label="Set aside {title}" on.click={set_aside.ask(branch)}>
            "Set aside"
          </button>
        }
      </div>
    </Finding>
  }
  for summary in survey.summaries.filter(it => it.status == :grown) key summary.section.seed {
    <Finding title={wording.services(summary.unreviewed)} trace={:pipe(summary.unreviewed)}>
      <p>"Gained since its section was reviewed: {wording.segment_ids(summary.unreviewed)}"</p>
      <div class="chips"><SectionChip summary={summary}/></div>
    </Finding>
  }
  for summary in survey.summaries key summary.section.seed {
    revisions = wording.revisions(summary) else continue
    <div class="finding">
      <strong>{summary.status.label}</strong>
      <p>{revisions}</p>
      <div class="chips"><SectionChip summary={summary}/></div>
    </div>
  }
  if not waiting.is_empty() {
    <div class="finding waiting">
      <strong>"Named, but not yet reviewed"</strong>
      <div class="chips">
        for summary in waiting key summary.section.seed { <SectionChip summary={summary}/> }
      </div>
    </div>
  }
}

view OutOfScope() {
  if not meeting.survey.asides.is_empty() { <h3>"Out of scope"</h3> }
  for aside in meeting.survey.asides {
    title = wording.services(aside.segments)
    <Finding title={title} trace={:pipe(aside.segments)}>
      <p class="muted">{wording.segment_ids(aside.segments)}</p>
      <p class="reason">{aside.exclusion.reason}</p>
      <div class="chips">
        <button
          class="small"
          aria-label="Bring back {title}"
          on.click={meeting.change(it => it.bring_back(aside.exclusion))}
        >
          "Bring back"
        </button>
      </div>
    </Finding>
  }
}

pub view Links(heading: Str, links: [Link]) {
  if not links.is_empty() { <h3>{heading}</h3> }
  for link in links {
    <Finding title={wording.link_title(link)} trace={:pipe(link.route)} is_urgent={link.is_open}>
      if meeting.survey.unchecked_links.has(link) { <Unchecked/> }
      <div class="chips">
        for position in link.sections {
          <SectionChip summary={meeting.survey.summaries[position]}/>
        }
      </div>
      <p>{wording.link_detail(link)}</p>
      if link.is_open and not link.gates.is_empty() { <Remedies link={link}/> }
    </Finding>
  }
}

// The valves on the bypass itself are the likeliest places for the boundary, so they stand out.
view Remedies(link: Link) {
  <small>"Mark a boundary at"</small>
  <div class="chips">
    for gate in link.gates {
      fitting = alder_fen.fitting(gate.tag) else continue
      <button
        class="small"
        class.primary={gate.is_on_bypass}
        aria-label="Mark a boundary at {gate.tag}"
        on.click={desk.toggle_boundary(fitting)}
      >
        {gate.tag}
      </button>
    }
  </div>
}

pub view Breaks(breaks: [Break]) {
  if not breaks.is_empty() { <h3>"Pressure breaks"</h3> }
  for it in breaks {
    <Finding title={it.tag} trace={:pressure_break(it.tag)} is_urgent={it.verdict == :unprotected}>
      <div class="verdict">
        <VerdictBadge verdict={it.verdict}/>
        if not it.devices.is_empty() { " by {wording.devices(it)}" }
      </div>
      <div class="chips">
        <SectionChip summary={meeting.survey.summaries[it.high.section]}/>
        "to"
        <SectionChip summary={meeting.survey.summaries[it.low.section]}/>
      </div>
      <p>
        "High pressure {barg(it.high.pressure)}. Limit {wording.limit(it) else "not recorded"}. {it.risk.unrated} unrated."
      </p>
    </Finding>
  }
}

pub view Gaps(gaps: [Gap]) {
  survey = meeting.survey

  if not gaps.is_empty() { <h3>"Missing pressures"</h3> }
  for gap in gaps {
    <Finding
      title="No operating pressure in {wording.gap_name(survey, gap)}"
      trace={:gap(gap.segments)}
    >
      <Unchecked/>
      <div class="chips">
        for position in gap.sections() { <SectionChip summary={survey.summaries[position]}/> }
      </div>
      <p class="muted">{wording.segment_ids(gap.segments)}</p>
      <p class="meets">"It meets {wording.pressures_met(survey, gap)}."</p>
    </Finding>
  }
}

view Unchecked() {
  <div><span class="badge warning">{wording.unchecked}</span></div>
}

view Finding(title: Str, trace: Trace, is_urgent: Bool = false, children: view()) {
  is_traced = desk.shown_trace == trace

  <div
    class="finding"
    class.urgent={is_urgent}
    id={if is_traced { "traced-finding" } else { none }}
  >
    <div class="title-row">
      <strong class="words">{title}</strong>
      <button
        class="ghost small"
        aria-label="Show {title}"
        aria-pressed={is_traced}
        on.click={desk.toggle_trace(trace)}
      >
        <Icon name={icons.eye}/>"Show"
      </button>
    </div>
    children()
  </div>
}
