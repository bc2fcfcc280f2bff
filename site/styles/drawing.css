.drawing {
  grid-area: sheet;
  position: relative;
  width: 100%;
  height: 100%;
  user-select: none;
  touch-action: none;
}

.drawing path { stroke-linecap: round; stroke-linejoin: round; }

/* The world is scaled to fit, and its lines keep their width. */
.world path { vector-effect: non-scaling-stroke; }

.shell-piece { fill: var(--tint); stroke: #5b4d3c; stroke-width: 1.25; }
.rubber-piece { fill: var(--rubber); stroke: var(--rubber-edge); stroke-width: 1; }

.fossil { fill: var(--bone); }
.fossil-edge { fill: none; stroke: var(--bone-dark); stroke-width: 1.5; }
.fossil-shade { fill: none; stroke: var(--bone-dark); stroke-width: 9; opacity: 0.2; }
.fossil-shade.wide { stroke-width: 24; opacity: 0.12; }
.etching { fill: none; stroke: var(--bone-dark); stroke-width: 1.25; opacity: 0.45; }
.fragile-spot { fill: none; stroke: var(--fragile); stroke-width: 14; }

.plug { fill: var(--wax); stroke: var(--wax-edge); stroke-width: 1.5; }
.plug-label { pointer-events: none; }
.plug-label text { fill: #4d0f2d; stroke: var(--wax); stroke-width: 7; stroke-linejoin: round; paint-order: stroke; font-size: 20px; font-weight: 700; }
.plug-preview { --mark: var(--wax-edge); pointer-events: none; }
.plug-preview.refused { --mark: var(--trouble); --wax: var(--panel); }
.plug-preview .filling { fill: var(--wax); opacity: 0.8; }
.plug-preview .face, .plug-preview circle { fill: var(--wax); stroke: var(--mark); stroke-width: 3; }
.plug-preview.refused .face { stroke-dasharray: 8 8; }
.plug-ends .knob { stroke: var(--wax-edge); }

.scale-bar rect { fill: var(--paper); stroke: var(--ink); stroke-width: 1.5; }
.scale-bar .filled { fill: var(--ink); }
.scale-bar text { fill: var(--ink); font-size: 19px; }

.drawing text { text-anchor: middle; dominant-baseline: central; }
.drawing .scale-bar text { text-anchor: start; dominant-baseline: auto; }

.piece-label { pointer-events: none; }
.piece-label circle { fill: var(--tint); stroke: #3a2f24; stroke-width: 2; }
.piece-label text { fill: #2b2219; font-size: 22px; font-weight: 700; }
.piece-label .pull { fill: none; stroke: var(--ink); stroke-width: 3.5; }
.piece-label.stuck circle, .piece-label.stuck .pull { stroke: var(--trouble); stroke-width: 4; }

.ghost-piece {
  fill: var(--tint);
  fill-opacity: 0.4;
  stroke: var(--trouble);
  stroke-width: 1.5;
  stroke-dasharray: 5 5;
}

.is-flexes { --mark: var(--caution); }
.is-too_deep, .is-fragile, .hook { --mark: var(--trouble); }

.trapped { fill: var(--mark); opacity: 0.7; }
.catch { fill: none; stroke: var(--mark); stroke-width: 7; }
.undercut-line { fill: none; stroke: var(--mark); stroke-width: 3.5; }

.flag, .flag-staff { pointer-events: none; }
.flag-staff { stroke: var(--ink); stroke-width: 2; }
.flag rect { fill: #c42116; stroke: white; stroke-width: 2; }
.flag text { fill: white; font-size: 19px; font-weight: 700; }

.legend {
  grid-area: legend;
  display: flex;
  flex-wrap: wrap;
  align-items: center;
  justify-content: space-between;
  gap: 0.1rem 1rem;
  padding: 0.7rem 1rem 0.4rem;
}

.legend h2 { margin: 0; font: italic 1.25rem var(--font-heading); overflow-wrap: anywhere; }
.legend .choices { display: none; margin: 0; }

.legend ul {
  display: flex;
  flex-wrap: wrap;
  gap: 0.1rem 0.8rem;
  margin: 0;
  padding: 0;
  list-style: none;
  font-size: 0.85rem;
}

.legend li { display: flex; align-items: center; gap: 0.35rem; margin: 0; }
.legend li::before { content: ""; width: 0.8rem; height: 0.8rem; border-radius: 3px; background: var(--key); }
.key-rubber { --key: var(--rubber); }
.key-shell { --key: linear-gradient(135deg, #ecc77f 50%, #aec1e4 50%); }
.key-fragile { --key: var(--fragile); }
.key-wax { --key: var(--wax); }
.key-mild { --key: var(--caution); }
.key-caught { --key: var(--trouble); }
.key-air { --key: var(--air); }

.bubble { fill: #cfe7ff; stroke: var(--air); stroke-width: 1.5; }
.vent-wall { stroke: var(--air); stroke-width: 6; }
.vent { stroke: #eaf4ff; stroke-width: 3; }
.vent-label { pointer-events: none; }
.vent-label rect { fill: #1769d2; }
.vent-label text { fill: white; font-size: 18px; font-weight: 700; }

.seam { fill: none; stroke: light-dark(#3a2f24, #8d7f6c); stroke-width: 3; stroke-dasharray: 7 7; pointer-events: none; }
.lip .seam { display: none; }

.handle { cursor: grab; outline: none; }
.handle:active { cursor: grabbing; }
.handle .reach { fill: transparent; }
.handle:is(:hover, :focus-visible) .reach { fill: var(--primary); fill-opacity: 0.25; }
.handle:focus-visible .reach { stroke: var(--ring); stroke-width: 3; }
.knob { fill: var(--panel); stroke: var(--ink); stroke-width: 3; }
.grips { fill: none; stroke: var(--ink); stroke-width: 2.5; }
.knob.pour, .spout { fill: var(--ink); }
text.pour { fill: var(--paper); font-size: 18px; font-weight: 700; }

.with-outline .fossil-edge { stroke-width: 3; }
.with-outline { cursor: grab; }
.with-fragile, .with-wax { cursor: crosshair; }
.keyboard-tool { --mark: var(--primary-text); fill: none; outline: none; pointer-events: none; }
.keyboard-tool.brush { --mark: var(--fragile); }
.keyboard-tool:focus { fill: var(--mark); fill-opacity: 0.2; stroke: var(--mark); stroke-width: 3; }

/* The mold steps back while the work is on the fossil. */
:is(.with-outline, .with-fragile) :is(.shell-piece, .rubber-piece) { opacity: 0.4; }
:is(.with-outline, .with-fragile) .piece-label { display: none; }

.sketching .drawing { cursor: crosshair; }
.sketching :is(.legend, .pull-bar) { visibility: hidden; }
.sketch-fill { fill: var(--bone); opacity: 0.3; }
.sketch-line { fill: none; stroke: var(--ink); stroke-width: 4; }
.sketch-start { fill: var(--primary); fill-opacity: 0.2; stroke: var(--primary-text); stroke-width: 3; }
.sketch-flaw { fill: none; stroke: var(--trouble); stroke-width: 5; }
.sketch-message { position: absolute; inset: auto 0.5rem 0.25rem; margin: 0; pointer-events: none; }
.sketch-prompt { fill: var(--muted-foreground); font: italic 34px var(--font-heading); }

/* Air shows when the mold is pulled apart or poured, when a flaw keeps it shut, and on paper. */
@media screen {
  .drawing:not(.apart, .pouring, .flawed) .air { display: none; }

  .pouring { --bone: #f2b33d; --bone-dark: #8a5500; }
  .pouring .plug { fill: var(--bone); stroke: var(--bone-dark); }
  .pouring .piece-label { display: none; }
}

.fossil, .plug { transition: fill 0.4s; }
.cup-level { pointer-events: none; }
.cup-level path { stroke: var(--ink); stroke-width: 3; stroke-dasharray: 14 9; }
.cup-level text { fill: var(--ink); stroke: var(--paper); stroke-width: 6; paint-order: stroke; font-size: 22px; font-weight: 700; }
.sprue { fill: var(--bone); }
.photo { grid-area: sheet; width: 100%; height: 100%; object-fit: contain; opacity: 0.6; }
