.errands { display: grid; gap: 1rem; }
.errands:focus { outline: none; }
.day { display: grid; grid-template-columns: 7rem minmax(0, 1fr); gap: 0.5rem 0.75rem; }
.day h3 { padding-top: 1.1rem; font: 700 0.95rem var(--font-typed); letter-spacing: 0; color: var(--ink); }
.cards { display: grid; gap: 0.6rem; }

.step { display: grid; gap: 0.75rem; padding: 1rem; break-inside: avoid; }
.step.last { --tone: var(--green-ink); border-color: var(--green-ink); }
header { display: flex; flex-wrap: wrap; gap: 0.4rem 0.75rem; align-items: start; --icon-size: 2.6rem; }
header > div { flex: 1 1 12rem; }
h4 { margin: 0; font: 700 1.15rem/1.3 var(--font-heading); }
.office { font-size: 0.9rem; }

.room { padding: 0.1rem 0.6rem; border: 1px solid; border-radius: 1rem; font-size: 0.82rem; color: var(--green-ink); }
.room.tight { color: var(--red-ink); }

dl { display: grid; grid-template-columns: 2.6rem minmax(0, 1fr); gap: 0.6rem 0.75rem; align-items: baseline; margin: 0; }
dt { font: 600 0.72rem var(--font-typed); text-transform: uppercase; color: var(--muted-foreground); }
dd { margin: 0; font-size: 0.95rem; }

.proofs { display: flex; flex-wrap: wrap; gap: 0.35rem; margin: 0; padding: 0; list-style: none; }
.proofs li { display: grid; padding: 0.25rem 0.6rem; border-radius: 4px; background: var(--desk); line-height: 1.3; }
.proofs small, .proofs i { font-size: 0.75rem; font-style: normal; color: var(--muted-foreground); }

.note, .order { display: flex; gap: 0.5rem; align-items: center; font-size: 0.9rem; }
.note { color: var(--red-ink); }

footer { display: flex; flex-wrap: wrap; gap: 0.25rem; justify-content: end; margin: -0.5rem -0.4rem -0.5rem 0; }
footer button { color: var(--muted-foreground); }

@media (max-width: 40rem) {
  .day { grid-template-columns: minmax(0, 1fr); }
  .day h3 { padding-top: 0.4rem; }
}
