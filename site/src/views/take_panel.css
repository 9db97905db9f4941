.take {
  display: grid;
  gap: 0.6rem;
  padding: 0.8rem;
  border: 1px solid var(--primary);
  border-radius: var(--radius);
  background: color-mix(in srgb, var(--primary) 5%, transparent);

  ul { margin: 0; padding-inline-start: 1.1rem; font-size: 0.92rem; }
  .row { justify-content: space-between; }
}
