.choice {
  display: grid;
  gap: 0.6rem;
  padding: 0.8rem;
  border: 1px solid var(--cut);
  border-radius: var(--radius);
  background: color-mix(in srgb, var(--cut) 5%, transparent);

  ul { margin: 0; padding-inline-start: 1.1rem; font-size: 0.92rem; }
  .row { --gap: 0.4rem; }
}
