// The parts of the sheet that never change.
import ../rules/station { sheet }
import ./paths
import ./shapes { hazard }
import ./symbol { Symbol }

pub view Paper() {
  <g aria-hidden="true">
    <rect class="paper" width={station.width} height={station.height}/>
    <g class="caption" text-anchor="middle">
      for (text, at) in station.captions key text { <text x={at.x} y={at.y}>{text}</text> }
    </g>
    // The boiler's hot water isn't gas piping, so it takes no color.
    <path class="water" d="M952 662V627L968 587M1018 662V627L1002 587"/>
    <Legend/>
    <TitleBlock/>
  </g>
}

pub view Pipework() {
  <g aria-hidden="true">
    for segment in 0..sheet.pipes.size { <path class="pipe" d={paths.of_segment(segment)}/> }
    for at in sheet.junctions key at { <circle class="junction" cx={at.x} cy={at.y} r="4"/> }
  </g>
}

view Legend() {
  area = station.legend

  <g class="legend" transform="translate({area.left} {area.top})">
    <rect class="rule" width={area.width()} height={area.height()}/>
    <path class="pipe" d="M16 15H44M30 15V26M16 45H44M28 34V39A6 6 0 0 1 28 51V56"/>
    <circle class="junction" cx="30" cy="15" r="4"/>
    <text x="54" y="22">"Junction"</text>
    <text x="54" y="50">"Crossing only"</text>
    <g transform="translate(30 73)"><Symbol kind={:closed_valve}/></g>
    <text x="54" y="78">"Normally closed"</text>
    <circle class="boundary" cx="184" cy="18" r="10"/>
    <text x="206" y="22">"Section boundary"</text>
    <rect class="junction" x="172" y="38" width="24" height="15" rx="4"/>
    <text x="206" y="50">"Lowest rating (barg)"</text>
    <g class="pin" data-severity="high"><path d="M175 82V73A9 9 0 1 1 184 82Z"/></g>
    <text x="206" y="78">"Open concerns"</text>
    <g transform="translate(30 96) scale(0.5)">
      <path class="unprotected" d={hazard}/>
      <circle class="boundary" r="17"/>
    </g>
    <text x="54" y="101">"Unprotected break"</text>
    <text class="set-point" x="184" y="101" text-anchor="middle">"Set"</text>
    <text x="206" y="101">"Set point (barg)"</text>
  </g>
}

view TitleBlock() {
  <g class="legend" transform="translate({station.title_block.left} {station.title_block.top})">
    <path class="rule" d="M0 80V0H330V80ZM0 46H330M110 46V80"/>
    <text class="sheet-title" x="14" y="30">{station.title}</text>
    <text x="14" y="68">{station.drawing_number}</text>
    <text x="124" y="68">"Fictional. Not for construction."</text>
  </g>
}
