// The parts of the sheet that never change.
import ../rules/station { sheet }
import ./paths
import ./symbol { Symbol }

pub view Paper() {
  <g aria-hidden="true">
    <rect class="paper" width={station.width} height={station.height}/>
    <rect class="rule" x="10" y="10" width={station.width - 20} height={station.height - 20}/>
    <g class="caption" text-anchor="middle">
      <text x="160" y="62">"INLET"</text>
      <text x="467" y="62">"FILTRATION"</text>
      <text x="882" y="62">"METERING"</text>
      <text x="634" y="470">"PRESSURE REDUCTION"</text>
      <text x="985" y="447">"PREHEAT"</text>
      <text x="160" y="505">"OUTLET"</text>
    </g>
    // The boiler's hot water isn't gas piping, so it takes no color.
    <path class="water" d="M952 662V627L968 587M1018 662V627L1002 587"/>
    <Legend/>
    <TitleBlock/>
  </g>
}

pub view Pipework() {
  <g aria-hidden="true">
    for segment in 0..sheet.pipes.size { <path class="pipe" d={paths.of_segment(segment)}/> }
    for at in sheet.junctions key at { <circle class="junction" cx={at.x} cy={at.y} r="4"/> }
  </g>
}

view Legend() {
  <g class="legend" transform="translate(10 760)">
    <rect class="rule" width="350" height="80"/>
    <path class="pipe" d="M16 20H44M30 20V34M16 58H44M28 43V51A7 7 0 0 1 28 65V73"/>
    <circle class="junction" cx="30" cy="20" r="4"/>
    <text x="54" y="28">"Junction"</text>
    <text x="54" y="62">"Crossing only"</text>
    <g transform="translate(196 23)"><Symbol kind={:closed_valve}/></g>
    <text x="222" y="28">"Normally closed"</text>
    <circle class="boundary" cx="196" cy="57" r="12"/>
    <text x="222" y="62">"Section boundary"</text>
  </g>
}

view TitleBlock() {
  <g class="legend" transform="translate(900 760)">
    <path class="rule" d="M0 80V0H330M0 46H330M110 46V80"/>
    <text class="sheet-title" x="14" y="30">{station.title}</text>
    <text x="14" y="68">{station.drawing_number}</text>
    <text x="124" y="68">"Fictional. Not for construction."</text>
  </g>
}
