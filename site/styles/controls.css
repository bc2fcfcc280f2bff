.controls { grid-area: controls; overflow-y: auto; }
.controls .panel { display: grid; gap: 0.85rem; margin: 0; padding: 1rem; }
.controls h2 { margin: 0.35rem 0 -0.35rem; font-size: 1.1rem; }
.controls p { margin: 0; }
.controls .hint { color: var(--muted-foreground); font-size: 0.9rem; }

.field { display: grid; gap: 0.35rem; font-weight: 500; }
.field .segmented { display: flex; }
.field .segmented button { flex: 1; min-width: 0; padding-inline: 0; }

.slider { display: grid; grid-template-columns: 1fr auto; gap: 0.1rem; }
.slider span, .slider output { grid-row: 1; grid-column: auto; }
.slider output { color: var(--muted-foreground); font-variant-numeric: tabular-nums; }
.slider input { grid-column: 1 / -1; width: 100%; }

.controls [role="tablist"] { display: flex; gap: 0; margin: 0; padding: 0.25rem 0.5rem 0; }
.controls [role="tab"] { flex: 1; padding-inline: 0.25rem; }

.plug-list { display: grid; gap: 0.3rem; margin: 0; padding: 0; list-style: none; outline: none; }
.plug-list li { display: grid; grid-template-columns: 1fr auto; align-items: center; gap: 0.5rem; margin: 0; }
