/* The tools, and the drawing while it's being worked on. */
.desk { display: flex; flex-direction: column; height: 100%; background: var(--desk) }
.toolbar { display: flex; align-items: center; gap: 4px 16px; padding: 10px 14px; min-height: 62px }
.toolbar .segmented { flex: none }
.hint { margin: 0; line-height: 1.35 }

.diagram { position: relative; flex: 1; min-height: 0; margin: 0 14px; border-radius: 6px; background: var(--paper); box-shadow: 0 1px 4px #0002; container-type: size }

/* The zoom buttons go in the one corner of the drawing that's bare. */
.diagram :has(> [aria-label="Zoom in"]) { inset: 14px auto auto 14px }
.diagram .drawing { width: 100cqw; height: 100cqh }

.wash.running { stroke-dasharray: 1 2; animation: run linear backwards }
.wash.preview { stroke: var(--faint-ink); stroke-width: 21; opacity: 0.3 }

/* The dash starts just off the path, or its round end would show while it waits. */
@keyframes run {
  from { stroke-dashoffset: 1.01 }
}

.diagram .dashes { animation: march 0.6s linear 20 }

@keyframes march {
  to { stroke-dashoffset: -14 }
}

.traced, .traced-inside { fill: none; stroke-linecap: round; stroke-linejoin: round }
.traced { stroke: var(--red-pen); stroke-width: 25 }
.traced-inside { stroke: var(--paper); stroke-width: 21 }

.pipe-target { fill: transparent; cursor: pointer; outline: none }
.pipe-target:focus-visible { fill: var(--blue-pen); opacity: 0.45 }
.pipe-caption { position: absolute; inset: auto 0 6px; width: fit-content; margin: 0 auto; padding: 2px 8px; border-radius: 6px; background: var(--ink); color: var(--paper); pointer-events: none }
[data-tool="boundary"] .pipe-target { cursor: default }
[data-tool="section"] .pipe-target { cursor: crosshair }

.fitting-target { cursor: pointer; outline: none }
.halo { fill: var(--blue-pen); fill-opacity: 0; stroke: var(--blue-pen); stroke-width: 0 }
.offered .halo { stroke-width: 1.3; stroke-dasharray: 3 3; fill-opacity: 0.06 }
.fitting-target:is(:hover, :focus-visible, .chosen) .halo {
  fill-opacity: 1;
  stroke-width: 12;
  stroke-dasharray: none;
  opacity: 0.28;
}

/* A short pipe would otherwise be hidden under the halos at its ends. */
[data-tool="section"] .halo { display: none }

.coverage { display: flex; flex-wrap: wrap; align-items: center; gap: 6px 14px; min-height: 46px; padding: 6px 14px }
.coverage p { margin: 0; font-variant-numeric: tabular-nums }
.shares {
  display: flex;
  flex: 1 1 160px;
  height: 12px;
  overflow: hidden;
  border-radius: 6px;
  background: repeating-linear-gradient(135deg, var(--paper) 0 4px, var(--faint-ink) 4px 5px);
}
.shares span { transition: width 0.6s }
.shares .out-of-scope { background: var(--grayed-ink) }

@media (prefers-reduced-motion: reduce) {
  .drawing * { animation: none !important }
}

@media (max-width: 900px) {
  .desk { height: auto }
  .toolbar { flex-direction: column; align-items: stretch; padding: 8px }
  .toolbar button { flex: 1; padding-inline: 4px; font-size: 13px }
  .hint { min-height: 2.7em }
  .diagram { flex: none; height: min(69vw + 80px, 85dvh); margin: 0; border-radius: 0 }
  .diagram :has(> [aria-label="Zoom in"]) { inset: 6px auto auto 8px }
}
