.cost { display: grid; gap: 0.6rem; border-style: dashed; box-shadow: none; break-inside: avoid; }
.cost > h2 { font-size: 1.25rem; }
.what-if { color: var(--muted-foreground); }
ul { margin: 0; padding: 0; list-style: none; }
li { display: flex; gap: 0.75rem; align-items: baseline; padding-block: 0.45rem; border-top: 1px solid var(--rule); }
li:last-child { padding-bottom: 0; }
.culprit { flex: 1; font-size: 0.95rem; }
li button { flex: none; font-size: 0.9rem; }
