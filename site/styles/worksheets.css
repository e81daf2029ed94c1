/* The worksheets, on the screen and on paper. */
.export-bar {
  position: sticky;
  z-index: 1;
  top: 0;
  display: flex;
  flex-wrap: wrap;
  gap: 8px;
  padding: 10px 16px;
  border-bottom: 1px solid var(--border);
  background: var(--background);
}
.export-bar select { width: auto; max-width: 16rem; margin-right: auto }

.worksheet { display: block; font-size: 12.5px; overflow-wrap: break-word }
.worksheet hgroup { padding-bottom: 6px; border-bottom: 5px solid }
.worksheet h2 { margin: 0; font-size: 22px }
.worksheet h3 { margin: 14px 0 2px; font-size: 14px; break-after: avoid }
.worksheet dl { display: block; margin: 10px 0 }
.worksheet dl > div { display: grid; grid-template-columns: 11em minmax(0, 1fr); padding: 1px 0 }
.worksheet :is(dt, dd) { margin: 0; font-size: inherit; white-space: pre-line }
.worksheet .danger > * { color: var(--red-pen); font-weight: 700 }
.worksheet .drawing { width: 100%; border: 1px solid var(--border) }
.worksheet .elsewhere :is(.rating, .pin, .boundary, .unprotected) { display: none }
.worksheet table { width: 100%; margin: 0; font-size: inherit }
.worksheet :is(th, td) { height: auto; padding: 3px 10px 3px 0; font-size: inherit; white-space: pre-line }
.worksheet td:first-child { width: 6em }
.worksheet td.wide { width: 24% }

/* What's typed may be one long word, such as a link, and paper can't scroll. The least width keeps
   such a column from being squeezed until ordinary words are split. */
.worksheet .typed { min-width: 9em; overflow-wrap: anywhere }
.worksheet .verbatim { white-space: pre-wrap }
.worksheet .whole { white-space: nowrap }

.signatures { display: flex; gap: 24px; margin-top: 40px; break-inside: avoid; break-before: avoid }
.signatures span { flex: 1; border-top: 1px solid var(--faint-ink); color: var(--faint-ink) }

@media screen {
  dialog.worksheets { width: min(880px, 96vw); max-width: none; padding: 0; background: var(--desk) }
  .worksheet { margin: min(24px, 2vw); padding: min(36px, 3vw); background: var(--background); box-shadow: 0 1px 4px #0002 }
  .worksheet .listing { overflow-x: auto }
}

@media print {
  .export-bar { display: none }
  .worksheet { font-size: 11px; line-height: 1.3 }
  .worksheet :is(th, td) { padding-block: 2px }
  .worksheet + .worksheet { break-before: page }
  .worksheet .drawing { --paper: white; max-height: 4.2in }
}
