.stuck { --tone: var(--red-ink); }
.knot { display: grid; gap: 0.75rem; }
.named { display: grid; grid-template-columns: repeat(auto-fit, minmax(min(100%, 17rem), 1fr)); gap: 1rem 2rem; align-items: center; }
.knot > h3 { margin-top: 0.75rem; }
.named .stack { --gap: 0.7rem; }
.circle { font-size: 0.95rem; }
.circle.main { font: 1.3rem/1.35 var(--font-heading); color: var(--red-ink); }

ul { margin: 0; padding: 0; list-style: none; }
.blocked { display: flex; gap: 0.75rem; align-items: start; padding-block: 0.7rem; border-top: 1px solid var(--rule); }
.blocked > div { flex: 1; }
.blocked p { font-size: 0.92rem; color: var(--muted-foreground); }
.blocked .lapsed { color: var(--red-ink); }
h4 { margin: 0; font: 700 1.05rem var(--font-heading); }
