.reply { display: grid; gap: 1.25rem; }
.choices { display: flex; flex-wrap: wrap; gap: 0.6rem; }
.choices button { flex: 1 1 auto; min-width: 7rem; min-height: 3.2rem; font-size: 1.05rem; white-space: nowrap; }
kbd { margin-inline-start: 0.3rem; }

@media (pointer: coarse) { kbd { display: none; } }
