/* The drawing, as it's shown both on the desk and on a worksheet. */
.drawing { display: block; font-size: 13px; user-select: none }
.drawing text { fill: var(--ink); stroke: none }

.paper { fill: var(--paper) }
.rule { fill: none; stroke: var(--faint-ink) }
.caption text { fill: var(--faint-ink); font-size: 12px; letter-spacing: 3px }
.drawing-title { font-size: 18px; font-weight: 700 }
.water { fill: none; stroke: var(--faint-ink); stroke-dasharray: 4 4 }

.pipe { fill: none; stroke: var(--ink); stroke-width: 2 }
.junction { fill: var(--ink) }
.symbol { fill: none; stroke: var(--ink); stroke-width: 1.7; stroke-linejoin: round }
.symbol .outline { fill: var(--paper) }
.symbol.shut .outline { fill: var(--ink) }

/* Pipe that's out of scope is dashed too, for a printer that has no gray. */
.grayed { --ink: var(--grayed-ink) }
.grayed .tag { --ink: var(--faint-ink) }
.pipe.grayed { stroke-dasharray: 9 3 }

/* Color is thinned with the paper's, since see-through strokes would darken where they meet. */
.wash {
  --strength: 100%;
  --full: light-dark(currentColor, color-mix(in srgb, currentColor 58%, var(--paper)));
  fill: none;
  stroke: color-mix(in srgb, var(--full) var(--strength), var(--paper));
  stroke-width: 15;
  stroke-linecap: round;
  stroke-linejoin: round;
}
.wash.faded { --strength: 25% }
.clearing { fill: none; stroke: var(--paper); stroke-width: 23 }
.boundary { fill: var(--paper); stroke: var(--blue-pen); stroke-width: 3 }
.unprotected { fill: var(--red-pen) }
.unprotected + .boundary { stroke: var(--red-pen) }

.rating { font-size: 12px }
.rating rect { fill: var(--paper); stroke: var(--faint-ink); stroke-width: 0.8 }
.rating.weakest rect { fill: var(--ink); stroke: var(--ink) }
.rating.weakest text { fill: var(--paper); font-weight: 700 }
.drawing .set-point { fill: var(--blue-pen); font-size: 12px; font-weight: 700 }

.pin path { fill: var(--severity); stroke: var(--paper); stroke-width: 1.5 }
.drawing .pin text { fill: white; font-weight: 700 }

.open-route { fill: none; stroke: var(--red-pen); stroke-width: 6; stroke-linejoin: round }
.open-route .dashes { stroke: var(--paper); stroke-width: 2; stroke-dasharray: 6 8 }

.name line { stroke: var(--faint-ink); stroke-width: 1.5; stroke-dasharray: 2 2; pointer-events: none }
.name rect { cursor: pointer }
.drawing .name text { fill: #1d2733; font-size: 14px; font-weight: 700; pointer-events: none }
