/* On a tablet the drawing has the top, with the two panels side by side below it. */
@media screen and (max-width: 1050px) {
  .planner {
    grid-template: auto min(78dvh, 100vw + 9rem) auto / minmax(0, 1fr) minmax(0, 1fr);
    grid-template-areas: "top top" "stage stage" "controls report";
    height: auto;
  }

  .stage { border-inline: 0; border-bottom: 1px solid var(--border); }
  .controls { border-right: 1px solid var(--border); }
}

@media screen and (max-width: 720px) {
  .planner {
    grid-template-columns: minmax(0, 1fr);
    grid-template-areas: "top" "stage" "controls" "report";
  }

  .top-bar { flex-wrap: wrap; gap: 0.25rem 0.5rem; }
  .top-bar .starts { order: 1; width: 100%; }
  .top-bar .starts > * { flex: 1; }
  .top-bar h1 { font-size: 1.1rem; }
  .top-bar h1 svg { display: none; }
  .top-bar .end button { width: 1.9rem; min-width: 0; padding: 0; }
  .top-bar .end { --gap: 0; }

  .pull-bar { flex-wrap: wrap; row-gap: 0.1rem; }
  .pull-bar .caption { width: 100%; text-align: center; }
  .controls { border-right: 0; border-bottom: 1px solid var(--border); }

  /* The drawing is small here, so its handles and labels are made larger. tags.stet leaves room for that. */
  .drawing { overflow: visible; }
  .line-handle .reach { scale: 1.8; }
  .handle :is(.knob, text), .piece-label :is(circle, text), .flag g > *, .vent-label > *, .plug-label text { scale: 1.35; }
  .scale-bar text, .cup-level text { font-size: 30px; }
}
