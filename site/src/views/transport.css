.transport {
  display: flex;
  flex-wrap: wrap;
  align-items: center;
  gap: 0.5rem 0.75rem;
  min-height: 2.75rem;
}

.play { min-width: 6.5rem; }

.clock {
  color: var(--muted-foreground);
  font-variant-numeric: tabular-nums;
  white-space: nowrap;

  b { color: var(--foreground); }
}

.asking {
  display: flex;
  flex: 1 1 16rem;
  align-items: center;
  gap: 0.75rem;
  padding: 0.3rem 0.4rem 0.3rem 0.9rem;
  border-radius: var(--radius);
  background: var(--question);
  color: var(--on-question);
  font-weight: 600;

  p { flex: 1; margin: 0; overflow-wrap: anywhere; }
}
