// The sections' names, written on the drawing.
import ../meeting
import ../rules/review { Section }
import ../rules/station { alder_fen }
import ../rules/summary { Summary }
import ./placing { Label, Wanted }

// This is a value of its own so that the labels aren't placed again at every other change.
live names = meeting.survey.summaries.map(wanted)
live labels = placing.place(@names)

// A name points to its seed if there's room, and so stays put as the boundaries move.
fn wanted(summary: Summary) -> Wanted {
  var segments = summary.segments.sorted_by(
    i => (alder_fen.pipes[i].segment.id != summary.section.seed, -alder_fen.pipes[i].length())
  )
  segments.truncate(8)
  Wanted { name: summary.section.name, segments }
}

pub view Names(on.pick: Text) {
  for position, section in meeting.current.sections {
    label = @labels.get(position) else continue
    <Name label={label} section={section} on.pick={on.pick(section.seed)}/>
  }
}

view Name(label: Label, section: Section, on.pick) {
  (area, anchor) = (label.area, label.anchor)

  <g class="name" aria-hidden="true">
    <line
      x1={anchor.x}
      y1={anchor.y}
      x2={anchor.x.clamp(area.left + 12, area.right - 12)}
      y2={area.top + 12}
    />
    <rect
      x={area.left}
      y={area.top}
      width={area.width()}
      height={area.height()}
      rx="6"
      fill={section.color.ink}
      role="presentation"
      on.click={on.pick()}
    />
    <text x={area.left + area.width() / 2} y={area.top + 17} text-anchor="middle">
      {label.text}
    </text>
  </g>
}
