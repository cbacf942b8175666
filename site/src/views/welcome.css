.hero {
  display: grid;
  grid-template-columns: repeat(auto-fit, minmax(min(100%, 24rem), 1fr));
  gap: 2rem 3rem;
  align-items: center;
  padding-block: 1.5rem;
  --behind: var(--desk);
}

.pitch { display: grid; gap: 1.1rem; }
h1 { font-size: clamp(2.4rem, 6vw, 3.9rem); line-height: 1.03; }
.lede { font-size: 1.15rem; line-height: 1.55; }

form { display: flex; flex-flow: row wrap; gap: 0.75rem; align-items: end; }
form input, form button { min-height: 2.9rem; font-size: 1.05rem; }
form button { align-self: end; padding-inline: 1.5rem; }
