// A fitting, with its tag and whatever the meeting has marked on it.
import ../meeting
import ../rules/drawing { Fitting }
import ../rules/pins { figure }
import ./backdrop { is_grayed }
import ./shapes { hazard, set_point_area, tag_offset }
import ./symbol { Symbol }

pub view Tagged(fitting: Fitting, is_lowest: Bool) {
  offset = tag_offset(fitting)
  is_unprotected =
    meeting.survey.breaks.any(it => it.tag == fitting.tag and it.verdict == :unprotected)

  <g
    transform="translate({fitting.at.x} {fitting.at.y})"
    text-anchor={if fitting.heading.is_upright { "start" } else { "middle" }}
  >
    if is_unprotected { <path class="unprotected" d={hazard}/> }
    if meeting.current.boundaries.has(fitting.tag) { <circle class="boundary" r="17"/> }
    <g class.grayed={is_grayed(meeting.pipe_out_of_scope, :fitting(fitting.tag))}>
      <Symbol kind={fitting.kind} heading={fitting.heading}/>
      <text class="tag" x={offset.x} y={offset.y}>{fitting.tag}</text>
    </g>
    <RatingPin fitting={fitting} is_lowest={is_lowest}/>
    <SetPoint fitting={fitting}/>
    <ConcernPin tag={fitting.tag}/>
  </g>
}

// A rating goes under the tag, and is filled in if it's the lowest in a section.
view RatingPin(fitting: Fitting, is_lowest: Bool) {
  rating = meeting.current.ratings.get(fitting.tag) else return
  text = figure(rating.pressure)
  width = 7 * text.size + 10
  offset = tag_offset(fitting)
  middle = if fitting.heading.is_upright { offset.x + width / 2 } else { 0 }

  <g class="rating" class.weakest={is_lowest} transform="translate({middle} {offset.y + 4})">
    <rect x={-width / 2} width={width} height="16" rx="4"/>
    <text y="12.5" text-anchor="middle">{text}</text>
  </g>
}

view SetPoint(fitting: Fitting) {
  pressure = meeting.current.set_points.get(fitting.tag) else return
  area = set_point_area(fitting)

  <text class="set-point" x={area.left + area.width() / 2} y={area.bottom - 2} text-anchor="middle">
    "Set {figure(pressure)}"
  </text>
}

// The pin counts a fitting's open concerns, and has the color of the gravest.
view ConcernPin(tag: Str) {
  open = meeting.current.concerns.filter(it => it.tag == tag and not it.is_closed)
  gravest = open.min_by(it => Int(it.severity)) else return

  <g class="pin" data-severity={gravest.severity.name}>
    <path d="M11-11V-22A11 11 0 1 1 22-11Z"/>
    <text x="22" y="-17.5" text-anchor="middle">{open.size}</text>
  </g>
}
