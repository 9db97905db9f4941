.time {
  background: var(--question);
  color: var(--on-question);
  font-size: 0.85rem;
  font-weight: 600;
}
