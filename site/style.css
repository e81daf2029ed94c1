@import "stet/look";
@import "./styles/drawing.css";
@import "./styles/desk.css";
@import "./styles/panel.css";
@import "./styles/worksheets.css";

/* The page's own colors stay quiet, so that the highlighters stand out. */
@palette { color: #2b5fb3; gray: neutral; buttons: ink }

:root {
  --font-size: 14px;
  --paper: light-dark(#fffefa, #131b26);
  --ink: light-dark(#1d2733, #e4ebf3);
  --faint-ink: light-dark(#687382, #93a1b3);
  --grayed-ink: light-dark(#b4b7bb, #505a67);
  --desk: light-dark(#e9e7e1, #090d12);
  --red-pen: light-dark(#cf1f2e, #ff7079);
  --blue-pen: light-dark(#1a56c4, #8dbbff);
}

[data-severity="high"] { --severity: #cf1f2e }
[data-severity="medium"] { --severity: #b35c00 }
[data-severity="low"] { --severity: #566b85 }

.app { display: flex; flex-direction: column }
.app > main { flex: 1; min-height: 0 }
.toasts { --toasts-inset: auto auto 3.5rem 1.5rem }

.top { display: flex; flex-wrap: wrap; align-items: center; gap: 2px; padding: 7px 14px; border-bottom: 1px solid var(--border) }
.top h1 { margin: 0 auto 0 0; font-size: 17px }
.top mark { padding: 1px 5px; border-radius: 8px 3px 9px 4px; background: #ffd21f; color: #1d2733 }

.refused { display: flex; flex-wrap: wrap; align-items: center; gap: 6px 8px; margin: 0; padding: 6px 14px; border-radius: 0 }
.refused p { flex: 1 1 20em; margin: 0 }

@media screen and (width > 900px) {
  .app { height: 100dvh }
}

@media (max-width: 640px) {
  .top { justify-content: space-between; gap: 6px 0; padding-inline: 8px }
  .top h1 { width: 100% }
  .top button { padding-inline: 7px }
}
