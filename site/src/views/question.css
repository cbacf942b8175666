.question { display: grid; gap: 1.5rem; }
.asking { display: grid; gap: 1.25rem; animation: slide-in 0.25s ease-out; }
header { display: flex; gap: 1.25rem; align-items: center; min-height: 5.5rem; --icon-size: 4.5rem; }
h1 { font-size: clamp(1.5rem, 4vw, 2.2rem); line-height: 1.15; margin-bottom: 0.3rem; }

.trail { padding-inline: 0.5rem; }
.trail ol { list-style: none; margin: 0.75rem 0 0; padding: 0; }
.trail li { position: relative; display: flex; gap: 0.8rem; padding-bottom: 1rem; }
.trail li:last-child { padding-bottom: 0; }
.trail li:not(:last-child)::before {
  content: "";
  position: absolute;
  inset: 2.4rem auto 0.15rem 1.1rem;
  border-left: 2px dotted var(--muted-foreground);
}
.trail span { display: block; color: var(--muted-foreground); }
.back { justify-self: start; }

@keyframes slide-in { from { opacity: 0; translate: 1rem 0; } }
@media (prefers-reduced-motion: reduce) { .asking { animation: none; } }
@media (max-width: 30rem) { header { --icon-size: 3rem; gap: 0.8rem; } }
