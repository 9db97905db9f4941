.hints {
  display: grid;
  gap: 0.6rem;
  margin: 0;
  padding: 0.8rem;
  border-radius: var(--radius);
  background: var(--muted);
  font-size: 0.92rem;
  list-style: none;

  li { display: grid; grid-template-columns: auto 1fr; gap: 0.6rem; margin: 0; }
  :global(svg) { margin-top: 0.15rem; color: var(--primary-text); }
}

.choice {
  display: grid;
  gap: 0.6rem;
  padding: 0.8rem;
  border: 1px solid var(--cut);
  border-radius: var(--radius);
  background: color-mix(in srgb, var(--cut) 5%, transparent);

  ul { margin: 0; padding-inline-start: 1.1rem; font-size: 0.92rem; }
  .row { --gap: 0.4rem; }
}
