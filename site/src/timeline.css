.timeline {
  overflow-x: auto;
  border: 1px solid var(--border);
  border-radius: var(--radius);
  background: var(--card);
  isolation: isolate;
}

.lane { display: grid; grid-template-columns: clamp(7.5rem, 18vw, 14rem) 1fr; min-width: 58rem }
.lane + .lane { border-top: 1px solid var(--border) }

/* The names stay in view as the days scroll. */
.who {
  position: sticky;
  inset-inline-start: 0;
  z-index: 1;
  display: grid;
  align-content: center;
  padding: 0.45rem 0.75rem;
  background: var(--card);
  line-height: 1.25;
}

/* Six weeks, with the weekends shaded. */
.days {
  display: grid;
  grid-template: 1fr auto 1fr / repeat(42, minmax(0, 1fr));
  align-items: center;
  background: linear-gradient(to right, transparent calc(100% * 5 / 7), var(--muted) 0) 0 0 / calc(100% / 6);
}
.days > * { grid-row: 2 }
.now { grid-row: 1 / -1; align-self: stretch; justify-self: center; width: 2px; background: var(--primary); }

/* A request doesn't break a bar up, so it goes underneath, where it can't cover the bar's label. */
.days > .is-asked { grid-row: 3; align-self: start; margin-block: 2px }

.heading .days { padding-block: 1.7rem 0.3rem }
.day { position: relative; color: var(--muted-foreground); font-size: 0.7rem; text-align: center; white-space: nowrap }
.day b { position: absolute; bottom: 1.35rem; inset-inline-start: 0.25rem; color: var(--foreground); font-size: 0.78rem }
.day.today { border-radius: 1rem; background: var(--primary); color: var(--primary-foreground) }

/* Each kind has its own shape, so that none is told by color alone. */
.mark { display: block; box-sizing: border-box; print-color-adjust: exact }
.is-away, .is-thin, .is-gap { height: 1.5rem; padding-inline: 0.45rem; overflow: hidden; border-radius: 6px; font-size: 0.75rem; font-weight: 600; line-height: 1.5rem; white-space: nowrap }
.is-away { background: repeating-linear-gradient(135deg, light-dark(#cfc7ba, #5b554c) 0 2px, light-dark(#ece7de, #35312c) 2px 6px) }
.is-thin { border: 2px dashed var(--thin); background: color-mix(in srgb, var(--thin) 16%, var(--card)); line-height: calc(1.5rem - 4px) }
.is-gap { background: var(--unseen); color: var(--card) }
.cut-start { border-start-start-radius: 0; border-end-start-radius: 0 }
.cut-end { border-start-end-radius: 0; border-end-end-radius: 0 }
.is-visited, .is-pledged, .is-asked { justify-self: center; width: 0.9rem; height: 0.9rem; border-radius: 50% }
.is-visited { background: var(--primary-text) }
.is-pledged { border: 3px solid var(--pledge); background: var(--card) }
.is-asked { background: #f6cf57; color: #2b2105; font-size: 0.7rem; font-weight: 700; line-height: 0.95rem; text-align: center }
.is-asked::before { content: "?" }

.legend { display: flex; flex-wrap: wrap; gap: 0.25rem 1rem; color: var(--muted-foreground); font-size: 0.85rem }
.legend > span { display: flex; align-items: center; gap: 0.35rem }
.legend .mark { height: 0.9rem }
.paging { --gap: 0.25rem }

/* A phone shows more weeks at once, and labels only the Mondays. */
@media (width < 40rem) {
  .lane { min-width: 36rem; font-size: 0.85rem }
  .who small { font-size: 0.75rem }
  .day { font-size: 0 }
  .day b { bottom: 0; font-size: 0.7rem }
}
