header p { max-width: 46rem; }
h1 { font-size: clamp(1.7rem, 4.5vw, 2.5rem); }
.paper { display: flex; gap: 0.6rem; align-items: center; }
small { display: block; font-size: 0.82rem; font-weight: 400; color: var(--muted-foreground); }
ul { margin: 0; padding: 0; list-style: none; white-space: normal; font-size: 0.9rem; }
i { font-style: normal; color: var(--muted-foreground); }
