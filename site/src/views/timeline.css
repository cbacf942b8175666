.timeline { display: grid; gap: 1rem; break-inside: avoid; print-color-adjust: exact; }

.chart {
  --names: 12rem;
  position: relative;
  display: grid;
  grid-template-columns: var(--names) minmax(0, 1fr);
  row-gap: 0.45rem;
  align-items: center;
  padding: 1.7rem 0 0.3rem;
}

.name { display: flex; gap: 0.5rem; align-items: baseline; font-size: 0.9rem; line-height: 1.15; }
.name small { flex: none; width: 1.1rem; font-family: var(--font-typed); text-align: end; color: var(--muted-foreground); }
.name i { display: block; font-size: 0.8em; color: var(--muted-foreground); }

.calendar { position: absolute; inset: 0 0 0 var(--names); }
.calendar span { position: absolute; inset-block: 0; }
.calendar .finish { right: 0; top: 1.3rem; }
.tick { padding-inline: 0.3rem; border-left: 1px solid var(--rule); font: 0.75rem var(--font-typed); white-space: nowrap; color: var(--muted-foreground); }

/* A label near the right edge goes on the other side of its line. */
.tick.late { translate: -100%; border-left: 0; border-right: 1px solid var(--rule); }

.lane { position: relative; height: 1.1rem; }
.lane span { position: absolute; inset-block: 0; }
.lane .shown { top: 50%; translate: -50% -50%; }

.waiting { border-radius: 3px 0 0 3px; background: linear-gradient(135deg, var(--ink) 12%, #0000 0 50%, var(--ink) 0 62%, #0000 0) 0 0 / 8px 8px; opacity: 0.6; }
.valid { background: color-mix(in srgb, var(--ink) 24%, transparent); }
.expires { border-right: 3px solid var(--red-ink); }
.shown { width: 0.6rem; height: 0.6rem; border-radius: 50%; background: var(--ink); }
.finish { background: color-mix(in srgb, var(--green-ink) 28%, transparent); }

/* Each has a pattern of its own, so that they can be told apart in gray, and where they overlap. */
.calendar :is(.trip, .workday, .holiday) { top: 1.3rem; }
.trip { background: color-mix(in srgb, goldenrod 30%, transparent); }
.workday { background: radial-gradient(var(--muted-foreground) 25%, #0000 30%) 0 0 / 4px 4px; opacity: 0.6; }
.holiday { background: repeating-linear-gradient(var(--red-ink) 0 2px, #0000 0 5px); opacity: 0.45; }

.legend { display: flex; flex-wrap: wrap; gap: 0.3rem 1.2rem; margin: 1rem 0 0; padding: 0; list-style: none; font-size: 0.82rem; color: var(--muted-foreground); }
.legend li { display: flex; gap: 0.4rem; align-items: center; }
.legend i:not(.shown) { width: 1.2rem; height: 0.8rem; }

/* Forced colors would drop every background. A theme may have few hues, so each mark has a shape of its own. */
@media (forced-colors: active) {
  :is(.calendar, .lane, .legend) :empty { forced-color-adjust: none; opacity: 1; color: CanvasText; }
  .waiting { background: linear-gradient(135deg, CanvasText 12%, Canvas 0 50%, CanvasText 0 62%, Canvas 0) 0 0 / 8px 8px; }
  .valid { border: 1px solid; background: Canvas; }
  .expires { border-right-width: 5px; }
  .shown { background: CanvasText; box-shadow: 0 0 0 1px Canvas; }
  .finish { border: 3px solid Highlight; background: none; }
  .trip { background: repeating-linear-gradient(90deg, LinkText 0 2px, #0000 0 5px); }
  .workday { background: conic-gradient(#0000 75%, GrayText 0) 0 0 / 4px 4px; }
  .holiday { background: repeating-linear-gradient(CanvasText 0 2px, #0000 0 5px); }
}

@media (max-width: 40rem) {
  .chart { --names: 6.8rem; }
  .name { font-size: 0.78rem; gap: 0.3rem; }
  .tick { padding-inline: 0.1rem; font: 0.65rem var(--font-sans); }
  .tick.late { color: transparent; }
}

/* Forced colors would show that label again, on top of the one before it. */
@media (max-width: 40rem) and (forced-colors: active) { .tick.late { font-size: 0; } }
