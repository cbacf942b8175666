.hero {
  display: grid;
  grid-template-columns: repeat(auto-fit, minmax(min(100%, 24rem), 1fr));
  gap: 2rem 3rem;
  align-items: center;
  padding-block: 1.5rem;
  --behind: var(--desk);
}

.pitch { display: grid; gap: 1.1rem; }
h1 { font-size: clamp(2.4rem, 6vw, 3.9rem); line-height: 1.03; }
.lede { font-size: 1.15rem; line-height: 1.55; }

form { display: flex; flex-flow: row wrap; gap: 0.75rem; align-items: end; }
form input, form button { min-height: 2.9rem; font-size: 1.05rem; }
form button { align-self: end; padding-inline: 1.5rem; }

.examples { display: grid; gap: 0.75rem; margin-top: 0.5rem; }
.examples > div { display: grid; grid-template-columns: repeat(auto-fit, minmax(min(100%, 15rem), 1fr)); gap: 0.9rem; }

.examples button {
  display: grid;
  grid-template-columns: auto 1fr;
  gap: 0.5rem 0.7rem;
  align-content: start;
  align-items: center;
  padding: 1rem;
  text-align: start;
  transition: translate 0.15s, border-color 0.15s;
}

.examples button:hover { translate: 0 -2px; border-color: var(--ink); }
.examples b { font: 700 1.2rem var(--font-heading); }
.story { grid-column: 1 / -1; font-size: 0.92rem; color: var(--muted-foreground); }
