.doubt {
  display: grid;
  gap: 0.6rem;
  justify-items: start;
  padding: 0.8rem 1rem;
  border-inline-start: 3px solid var(--red-ink);
  border-radius: 4px;
  background: color-mix(in srgb, var(--red-ink) 8%, transparent);
}

.doubt:focus { outline: none; }
.doubt ul { margin: 0; padding-inline-start: 1.2rem; }
