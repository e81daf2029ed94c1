// A fitting, and what's pinned to it.
import icons { Icon }
import ../desk
import ../diagram/symbol { Symbol }
import ../meeting
import ../rules/drawing { Fitting }
import ../rules/scope
import ./badges { SectionChip }
import ./concerns { ConcernList, NewConcern }
import ./pressure_field { PressureField }
import ./ratings { RatingForm }

pub view FittingCard(fitting: Fitting) {
  owners = meeting.survey.summaries.filter(it => it.has_fitting(fitting.tag))

  <div class="page">
    <div class="pager">
      <button class="ghost small" id="leave-fitting" on.click={desk.close_fitting()}>
        <Icon name={icons.arrow_left}/>"Back"
      </button>
    </div>
    <div class="title-row">
      <svg class="drawing portrait" viewBox="-44 -32 88 64" aria-hidden="true">
        <Symbol kind={fitting.kind}/>
      </svg>
      <div class="words">
        <h2>"{fitting.tag} · {fitting.name}"</h2>
        <small>{fitting.kind.label}</small>
      </div>
    </div>
    <div class="chips">
      match scope.placement(meeting.survey.coloring, meeting.current.exclusions, fitting.tag) {
        :in_section => for owner in owners key owner.section.seed { <SectionChip summary={owner}/> }
        :unassigned => <span class="muted">"It isn't in any section yet."</span>
        :out_of_scope => <span class="muted">"It's out of scope."</span>
      }
    </div>
    if fitting.kind.can_be_boundary {
      <label>
        <input
          type="checkbox"
          role="switch"
          checked={meeting.current.boundaries.has(fitting.tag)}
          on.change={desk.toggle_boundary(fitting)}
        />
        "Boundary here"
      </label>
    }
    <RatingForm tag={fitting.tag}/>
    if fitting.kind.has_set_point() { <SetPointForm tag={fitting.tag}/> }
    <h3>"Concerns"</h3>
    <ConcernList concerns={meeting.current.concerns.filter(it => it.tag == fitting.tag)}/>
    <NewConcern tag={fitting.tag}/>
  </div>
}

view SetPointForm(tag: Str) {
  <div class="pair">
    <label>
      "Set at (barg)"
      <PressureField
        pressure={meeting.current.set_points.get(tag)}
        placeholder="Not recorded"
        on.enter={meeting.change(it => it.set_at(tag, value))}
      />
    </label>
  </div>
}
