/* The panel beside the drawing. */
.panel { display: flex; flex-direction: column; height: 100%; outline: none }
.panel [role="tablist"] { flex: none; margin: 0; padding: 4px 16px 0 }
.panel [role="tabpanel"] { display: flex; flex: 1; flex-direction: column; min-height: 0; margin: 0; padding: 0 }
.page { position: relative; display: flex; flex: 1; flex-direction: column; gap: 14px; padding: 14px 16px; overflow-y: auto }
.page > * { flex: none; margin-block: 0 }
.page h2 { margin: 0; font-size: 17px }
.page h3 { margin: 6px 0 -6px; font-size: 14px }
.page small { color: var(--muted-foreground) }
.words { display: grid; flex: 1; gap: 1px; min-width: 0; overflow-wrap: anywhere }

.swatch {
  display: inline-grid;
  flex: none;
  place-items: center;
  width: 1.9em;
  height: 1.9em;
  border-radius: 50%;
  color: #1d2733;
  font-weight: 700;
  print-color-adjust: exact;
}

.steps { display: grid; gap: 10px; padding-left: 20px }

.agenda { gap: 6px }
.entry { display: grid; flex: 1; grid-template-columns: auto 1fr auto; align-items: center; gap: 0 10px; width: 100%; padding-block: 4px; text-align: start }
.entry .swatch { grid-row: 1 / 3 }
.entry strong { overflow-wrap: anywhere }
.entry :is(small, .flag) { grid-column: 2 / 4 }
.flag { display: flex; gap: 5px; margin-top: 2px; font-size: 12.5px; white-space: normal }
.flag svg { flex: none; margin-top: 2px }

.pager, .title-row, .sign-off { display: flex; align-items: center; gap: 8px }
.pager { flex-wrap: wrap; gap: 2px; margin: -4px -8px }
.pager .end { margin-inline: auto 4px; white-space: nowrap }
.title-row input { flex: 1; min-width: 0; font-size: 16px; font-weight: 600 }

.colors { display: flex; flex-wrap: wrap; gap: 7px }
.colors button { width: 24px; height: 24px; min-height: 0; border-radius: 50% }
.colors [aria-pressed="true"] { box-shadow: 0 0 0 2px var(--background), 0 0 0 4px var(--foreground) }

.page > .sign-off {
  position: sticky;
  z-index: 3;
  bottom: -14px;
  justify-content: space-between;
  margin: auto -16px -14px;
  padding: 10px 16px;
  border-top: 1px solid var(--border);
  background: var(--background);
}

.chips { display: flex; flex-wrap: wrap; align-items: center; gap: 6px }
.section-chip {
  display: inline-flex;
  align-items: center;
  gap: 6px;
  width: auto;
  padding: 2px 10px 2px 2px;
  border-radius: 14px;
  background: var(--muted);
  overflow-wrap: anywhere;
}
.section-chip .swatch { font-size: 12px }

.portrait { flex: none; width: 72px; border: 1px solid var(--border); border-radius: 8px; background: var(--paper) }
.pair { display: grid; grid-template-columns: 1fr 1fr; gap: 10px }
.pair :is(input, select) { width: 100%; min-width: 0 }

.lowest { display: grid; grid-template-columns: 1fr 118px; gap: 8px; padding: 12px; border-radius: 10px; background: var(--muted) }
.lowest.short { box-shadow: inset 0 0 0 1.5px var(--red-pen) }
.lowest strong { font-size: 24px; line-height: 1.15 }
.lowest label { align-content: start; color: var(--muted-foreground); font-size: 12.5px; font-weight: 400 }
.lowest input { width: 100% }
.lowest p { grid-column: 1 / -1; margin: 0; font-size: 13px }

.borders { display: grid; grid-template-columns: auto minmax(0, 1fr); gap: 3px 14px; font-size: 13px }
.borders > * { margin: 0; font-size: inherit; overflow-wrap: anywhere }

.fittings small { display: block; white-space: normal }
.fittings td { padding-block: 4px }
.fittings input { width: 88px; text-align: end }
.fittings tr:has(.weakest) { --row-background: var(--muted) }
.fittings tr:has(.weakest) input { border-color: var(--foreground); font-weight: 700 }

.concerns { display: grid; gap: 8px; padding: 0; list-style: none }
.concerns:not(:has(li)) { display: none }
.concerns > li { margin: 0; padding: 9px 8px 4px 12px; border: 1px solid var(--border); border-radius: 8px }
.concerns p { margin: 0; white-space: pre-line; overflow-wrap: anywhere }
.concerns .closed p { color: var(--muted-foreground); text-decoration: line-through }
.byline { display: flex; align-items: center; gap: 2px }
.byline small { flex: 1; margin-inline: 8px; overflow-wrap: anywhere }
.byline small::before { content: ""; display: inline-block; width: 9px; height: 9px; margin-right: 5px; border-radius: 50% 50% 50% 0; background: var(--severity) }
.byline label { margin-right: 4px; font-size: 12.5px }
.concern-form { display: grid; gap: 10px; padding-bottom: 6px }

.finding { display: grid; gap: 7px; padding: 10px 12px; border: 1px solid var(--border); border-radius: 8px }
.finding .title-row { margin: -4px -6px -2px 0 }
.finding :is(p, .verdict) { margin: 0; font-size: 13px }
.finding .meets { overflow-wrap: anywhere }
.finding .reason { white-space: pre-wrap; overflow-wrap: anywhere }
.finding.urgent { border-color: var(--red-pen) }
#traced-finding { box-shadow: 0 0 0 3px color-mix(in srgb, var(--red-pen) 25%, transparent) }

.page > .welcome { display: grid; gap: 8px; justify-items: start; margin-top: auto; padding: 14px; border-radius: 10px; background: var(--muted) }
.welcome p { margin: 0 }
