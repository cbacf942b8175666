@import "stet/look";

@palette { color: #1f4a7a; gray: warm }

/* The page is a desk: cream sheets, blue ink, and red and green rubber stamps. */
:root {
  --desk: light-dark(#f3eee2, #171614);
  --sheet: light-dark(#fffdf8, #23211e);
  --rule: light-dark(#ddd4c0, #403b33);
  --ink: light-dark(#1f4a7a, #9cc2ee);
  --red-ink: light-dark(#ad2e24, #f2948a);
  --green-ink: light-dark(#1d6b45, #7fd0a3);
  --manila: light-dark(#ecdcb3, #37301f);
  --manila-ink: light-dark(#5c5138, #bdb294);
  --font-heading: "Iowan Old Style", Charter, Georgia, "Liberation Serif", serif;
  --font-typed: ui-monospace, "SF Mono", Menlo, Consolas, "Liberation Mono", monospace;
  --font-size: 1rem;
}

html, body { background: var(--desk); }
h1, h2, h3, p { margin: 0; }
h2 { font-family: var(--font-heading); font-weight: 700; }
h1:focus { outline: none; }

.page { max-width: 74rem; margin-inline: auto; padding: 0 clamp(0.9rem, 3vw, 2rem) 4rem; }

.masthead {
  display: flex;
  flex-wrap: wrap;
  gap: 0.25rem 1rem;
  align-items: center;
  padding-block: 0.9rem;
  margin-bottom: 1.75rem;
  border-bottom: 3px double var(--rule);
}

.masthead [role=tablist] { border: 0; box-shadow: none; }

.restart { color: var(--muted-foreground); }

@media (max-width: 36rem) {
  .wordmark { width: 100%; }
  .restart { order: 1; margin-inline-start: auto; }
}

.wordmark {
  margin-inline-end: auto;
  display: flex;
  gap: 0.5rem;
  align-items: center;
  font: 700 1.25rem var(--font-heading);
  color: var(--ink);
}

.workspace { display: grid; grid-template-columns: minmax(0, 1fr) 18rem; gap: 2rem; align-items: start; }

@media (max-width: 58rem) { .workspace { grid-template-columns: minmax(0, 1fr); } }

.sheet {
  padding: clamp(1rem, 3vw, 1.75rem);
  --background: var(--sheet);
  background: var(--sheet);
  border: 1px solid var(--rule);
  border-radius: 6px;
  box-shadow: 0 1px 2px #0000000d, 0 8px 20px -12px #00000040;
}

.eyebrow {
  font: 600 0.78rem var(--font-typed);
  letter-spacing: 0.08em;
  text-transform: uppercase;
  color: var(--muted-foreground);
}

.paper-icon {
  display: inline-grid;
  flex: none;
  place-items: center;
  width: var(--icon-size, 2.25rem);
  height: var(--icon-size, 2.25rem);
  border-radius: 22%;
  color: var(--tone, var(--ink));
  background: color-mix(in srgb, currentColor 11%, var(--sheet));
}

.paper-icon svg { width: 56%; height: 56%; }

.chapters { display: grid; grid-template-columns: minmax(0, 1fr); gap: 2.25rem; }
.chapters h2 { font-size: 1.5rem; }

.verdict { display: flex; flex-wrap: wrap; gap: 1rem 1.5rem; align-items: center; }
.verdict > div { display: grid; flex: 1 1 20rem; gap: 0.6rem; }
.verdict h1 { font-size: clamp(1.7rem, 4.5vw, 2.5rem); line-height: 1.1; }

.stamp {
  display: grid;
  margin: 0.5rem;
  padding: 0.5rem 1rem;
  border: 5px double;
  border-radius: 8px;
  font: 700 0.85rem var(--font-typed);
  letter-spacing: 0.1em;
  text-align: center;
  text-transform: uppercase;
  color: var(--tone, var(--green-ink));
  rotate: -7deg;
  animation: stamp 0.3s ease-in;
}

.stamp b { font-size: 1.8rem; letter-spacing: 0; }

@keyframes stamp { from { scale: 1.5; opacity: 0; } }
@media (prefers-reduced-motion: reduce) { .stamp { animation: none; } }
@media (max-width: 40rem) { .stamp { display: none; } }

@media print {
  html, body { background: none; }
  .screen-only { display: none !important; }
  .workspace { display: block; }
  .sheet { box-shadow: none; }
}
