.ring { position: relative; width: 100%; max-width: 27rem; margin-inline: auto; aspect-ratio: 1; container-type: inline-size; }
svg { display: block; width: 100%; height: 100%; }

.arrow path { fill: none; stroke: var(--tone, var(--ink)); stroke-width: 0.8; stroke-linecap: round; stroke-linejoin: round; }
.cut path { stroke: var(--muted-foreground); }
.cut .shaft { stroke-dasharray: 0.5 2; }
.cut .cross { stroke: var(--green-ink); stroke-width: 1.8; }

/* The outline is in the color of whatever is behind the ring, and hides the arrow under the word. */
text {
  font: italic 4.4px var(--font-heading);
  text-anchor: middle;
  dominant-baseline: central;
  fill: var(--tone, var(--ink));
  stroke: var(--behind, var(--sheet));
  stroke-width: 2.6;
  stroke-linejoin: round;
  paint-order: stroke;
}

.seal, .middle { position: absolute; display: grid; place-content: center; justify-items: center; translate: -50% -50%; text-align: center; }

.seal {
  width: var(--seal);
  height: var(--seal);
  border: 1.5px solid var(--tone, var(--ink));
  border-radius: 50%;
  background: var(--sheet);
  --icon-size: calc(var(--seal) * 0.4);
}

.seal :global(.paper-icon) { background: none; }
.seal :global(.paper-icon svg) { width: 80%; height: 80%; }
.seal b { max-width: calc(var(--seal) * 0.85); font-size: calc(var(--seal) * 0.14); line-height: 1.1; }
.middle { top: 50%; left: 50%; width: 34%; font: italic 5cqw/1.15 var(--font-heading); color: var(--muted-foreground); }
