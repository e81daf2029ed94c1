// The parts of the drawing that change only as pipe goes out of scope.
import ../meeting
import ../rules/piping { Joint }
import ../rules/station { alder_fen }
import ./paths
import ./shapes { hazard }
import ./symbol { Symbol }

pub view Paper() {
  <g aria-hidden="true">
    <rect class="paper" width={station.width} height={station.height}/>
    <g class="caption" text-anchor="middle">
      for (text, at) in station.captions key text { <text x={at.x} y={at.y}>{text}</text> }
    </g>
    // The boiler's hot water isn't gas piping, so it takes no color.
    <path class="water" d="M952 662V627L968 587M1018 662V627L1002 587"/>
    <Legend/>
    <TitleBlock/>
  </g>
}

pub view Pipework() {
  <g aria-hidden="true">
    for segment in 0..alder_fen.pipes.size {
      <path
        class="pipe"
        class.grayed={meeting.pipe_out_of_scope.has(segment)}
        d={paths.of_segment(segment)}
      />
    }
    for at in alder_fen.junctions key at {
      <circle
        class="junction"
        class.grayed={is_grayed(meeting.pipe_out_of_scope, :junction(at))}
        cx={at.x}
        cy={at.y}
        r="4"
      />
    }
  </g>
}

// A fitting or a junction is grayed out along with the last of its pipes.
pub fn is_grayed(pipe_out_of_scope: [Int], joint: Joint) -> Bool {
  gray = pipe_out_of_scope.count(index => alder_fen.pipes[index].segment.ends_at(joint))
  gray > 0 and gray == alder_fen.pipes.count(pipe => pipe.segment.ends_at(joint))
}

view Legend() {
  area = station.legend
  has_gray = not meeting.pipe_out_of_scope.is_empty()

  // The rows close up to make room for a fifth.
  rows = if has_gray { [13, 35, 56, 77] } else { [17, 45, 73, 96] }

  <g class="legend" transform="translate({area.left} {area.top})">
    <rect class="rule" width={area.width()} height={area.height()}/>
    <g transform="translate(0 {rows[0]})">
      <path class="pipe" d="M16-2H44M30-2V9"/>
      <circle class="junction" cx="30" cy="-2" r="4"/>
      <text x="54" y="5">"Junction"</text>
      <circle class="boundary" cx="184" cy="1" r="10"/>
      <text x="206" y="5">"Section boundary"</text>
    </g>
    <g transform="translate(0 {rows[1]})">
      <path class="pipe" d="M16 0H44M28-11V-6A6 6 0 0 1 28 6V11"/>
      <text x="54" y="5">"Crossing only"</text>
      <rect class="junction" x="172" y="-7" width="24" height="15" rx="4"/>
      <text x="206" y="5">"Lowest rating (barg)"</text>
    </g>
    <g transform="translate(0 {rows[2]})">
      <g transform="translate(30 0)"><Symbol kind={:closed_valve}/></g>
      <text x="54" y="5">"Normally closed"</text>
      <g class="pin" data-severity="high"><path d="M175 9V0A9 9 0 1 1 184 9Z"/></g>
      <text x="206" y="5">"Open concerns"</text>
    </g>
    <g transform="translate(0 {rows[3]})">
      <g transform="translate(30 0) scale(0.5)">
        <path class="unprotected" d={hazard}/>
        <circle class="boundary" r="17"/>
      </g>
      <text x="54" y="5">"Unprotected break"</text>
      <text class="set-point" x="184" y="5" text-anchor="middle">"Set"</text>
      <text x="206" y="5">"Set point (barg)"</text>
    </g>
    if has_gray {
      <path class="pipe grayed" d="M16 98H44"/>
      <text x="54" y="103">"Out of scope"</text>
    }
  </g>
}

view TitleBlock() {
  <g class="legend" transform="translate({station.title_block.left} {station.title_block.top})">
    <path class="rule" d="M0 80V0H330V80ZM0 46H330M110 46V80"/>
    <text class="drawing-title" x="14" y="30">{station.title}</text>
    <text x="14" y="68">{station.drawing_number}</text>
    <text x="124" y="68">"Fictional. Not for construction."</text>
  </g>
}
