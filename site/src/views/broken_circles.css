.detours { display: grid; gap: 1rem; }
article { display: grid; grid-template-columns: 16rem minmax(0, 1fr); gap: 0.5rem 2rem; align-items: center; padding-block: 1rem 0; break-inside: avoid; }
.circle { color: var(--muted-foreground); }
.way-out { font: 1.3rem/1.35 var(--font-heading); color: var(--green-ink); }

@media (max-width: 40rem) { article { grid-template-columns: minmax(0, 1fr); padding-block: 1rem; } }
