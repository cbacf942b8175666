.folder {
  position: relative;
  display: grid;
  gap: 1.1rem;
  margin-top: 2rem;
  padding: 1.1rem;
  border-radius: 0 8px 8px;
  background: var(--manila);
  --muted-foreground: var(--manila-ink);
}

/* The heading is the folder's tab. */
.folder > h2 {
  position: absolute;
  bottom: 100%;
  padding: 0.55rem 2.2rem 0.1rem 1.1rem;
  border-radius: 8px 0 0;
  font-size: 1.1rem;
  background: var(--manila);
  clip-path: polygon(0 0, calc(100% - 1.2rem) 0, 100% 100%, 0 100%);
}

section { display: grid; gap: 0.4rem; }
form { display: flex; flex-direction: row; gap: 0.5rem; align-items: end; }
label { flex: 1; }
form button { align-self: end; }
.muted { font-size: 0.9rem; }

.held {
  display: flex;
  gap: 0.6rem;
  align-items: center;
  padding: 0.45rem 0.6rem;
  border-radius: 4px;
  background: var(--sheet);
  box-shadow: 0 1px 2px #00000026;
  text-align: start;
}

.held span { display: grid; flex: 1; line-height: 1.25; }
.held b { font-size: 0.95rem; }
.held small { font-size: 0.8rem; text-wrap: balance; color: var(--muted-foreground); }
.held > :global(svg) { color: var(--muted-foreground); }

.tags { display: flex; flex-wrap: wrap; gap: 0.3rem; }
.tags button { padding: 0.2rem 0.5rem; border: 1px dashed var(--muted-foreground); border-radius: 4px; font-size: 0.85rem; }
.tags button:hover { background: var(--sheet); }

.entry { display: flex; gap: 0.5rem; align-items: baseline; justify-content: space-between; font-size: 0.9rem; }
.entry button { flex: none; }
.visit { flex: 1; }
.visit small { display: block; font-size: 0.8rem; color: var(--muted-foreground); }

.days-off .entry span { flex: 1; }
.adders { display: flex; flex-wrap: wrap; gap: 0.4rem; }
.adders button { flex: 1 1 auto; }

.printed { margin-top: 2.25rem; break-inside: avoid; }
.printed h2 { font-size: 1.5rem; }
.printed ul { margin: 0; columns: 2; }

@media screen { .printed { display: none; } }
