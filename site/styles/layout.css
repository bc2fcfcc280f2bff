.planner {
  display: grid;
  grid-template: auto minmax(0, 1fr) / 18.5rem minmax(0, 1fr) 21.5rem;
  grid-template-areas: "top top top" "controls stage report";
  height: 100dvh;
  background: var(--panel);
}

.top-bar {
  grid-area: top;
  display: flex;
  align-items: center;
  gap: 1rem;
  padding: 0.5rem 1rem;
  border-bottom: 1px solid var(--border);
}

.top-bar h1 {
  display: flex;
  align-items: center;
  gap: 0.5rem;
  margin: 0;
  font-size: 1.35rem;
  white-space: nowrap;
}

.top-bar h1 svg { color: var(--primary-text); }
.top-bar .row { --gap: 0.125rem; flex-wrap: nowrap; }

.stage {
  grid-area: stage;
  position: relative;
  display: grid;
  grid-template: auto minmax(0, 1fr) auto / minmax(0, 1fr);
  grid-template-areas: "legend" "sheet" "bar";
  border-inline: 1px solid var(--border);
  background:
    linear-gradient(var(--grid) 1px, transparent 1px) center / 24px 24px,
    linear-gradient(90deg, var(--grid) 1px, transparent 1px) center / 24px 24px,
    var(--paper);
}

.pull-bar {
  grid-area: bar;
  display: flex;
  align-items: center;
  gap: 0.9rem;
  padding: 0.6rem 1rem;
  border-top: 1px solid var(--border);
  background: var(--panel);
}

.pull-bar button { min-width: 8rem; }
.pull-bar input { flex: 1; min-width: 0; }
.pull-bar .caption { width: 11.5rem; margin: 0; color: var(--muted-foreground); }

.top-bar .starts { --gap: 0.5rem; }

.help { width: 34rem; }
.help > * { margin: 0 0 0.8rem; }
.help p { color: inherit; }
.help > :last-child { margin: 0; }
