form, .copy { display: grid; gap: 0.75rem; }
.copy + .copy { padding-top: 0.75rem; border-top: 1px solid var(--rule); }
.heading { display: flex; gap: 1rem; align-items: baseline; justify-content: space-between; }
.other { justify-self: start; }
input { max-width: 14rem; }
.spans { display: flex; flex-wrap: wrap; gap: 0.4rem; }
.spans button { border-radius: 1rem; }
footer { display: flex; flex-wrap: wrap; gap: 0.5rem; justify-content: start; }
