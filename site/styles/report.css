.report {
  grid-area: report;
  display: grid;
  align-content: start;
  gap: 1.1rem;
  padding: 1rem;
  overflow-y: auto;
}

.report section { display: grid; gap: 0.45rem; min-width: 0; }
.report h2 { margin: 0; font-size: 1.1rem; }
.report p { margin: 0; }

.verdict {
  display: grid;
  grid-template-columns: auto 1fr;
  gap: 0.2rem 0.55rem;
  padding: 0.75rem;
  border: 1px solid color-mix(in srgb, var(--tone) 45%, transparent);
  border-radius: var(--radius);
  background: color-mix(in srgb, var(--tone) 10%, transparent);
}

.verdict.is-success { --tone: light-dark(#22793c, #5fcf83); }
.verdict.is-warning { --tone: var(--warned); }
.verdict.is-danger { --tone: var(--trouble); }
.verdict > svg { width: 1.25rem; height: 1.25rem; color: var(--tone); }
.verdict > :not(svg) { grid-column: 2; }
.verdict strong { font-size: 1rem; line-height: 1.25; }

.order, .findings { display: grid; gap: 0.3rem; margin: 0; padding: 0; list-style: none; }
.order li, .findings li { display: flex; align-items: center; gap: 0.55rem; margin: 0; }

.before-building svg { flex: none; color: var(--warned); }

.order li { counter-increment: step; }
.order li::before { content: counter(step); flex: none; width: 0.9rem; color: var(--muted-foreground); }
.order .range { display: block; color: var(--muted-foreground); }
.order .tight { margin-left: 0.25rem; color: var(--warned); }
.order svg { flex: none; width: 1.3rem; margin-left: auto; fill: none; stroke: currentColor; stroke-width: 2; }

.letter {
  display: inline-block;
  flex: none;
  text-align: center;
  line-height: 1.35rem;
  width: 1.45rem;
  height: 1.45rem;
  border: 1px solid #3a2f24;
  border-radius: 50%;
  background: var(--tint);
  color: #2b2219;
  font-size: 0.8rem;
}

.tag {
  flex: none;
  min-width: 2rem;
  padding: 0.1rem 0.3rem;
  border-radius: 4px;
  background: #c42116;
  color: white;
  font-size: 0.8rem;
  text-align: center;
}

.tag.of-vent { border-radius: 1rem; background: #1769d2; }
.vents small { display: block; color: var(--muted-foreground); }
.footnote { font-size: 0.85rem; }
.quantities :is(th, td) { height: auto; padding: 0.3rem 0.6rem; }
