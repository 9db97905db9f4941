.parcel {
  display: grid;
  gap: 0.6rem;
  padding: 0.8rem;
  border-radius: var(--radius);
  background: var(--muted);

  p { display: flex; flex-wrap: wrap; align-items: baseline; column-gap: 0.6rem; font-size: 0.9rem; }
  b { font-size: 1.6rem; line-height: 1.1; }
}

.stills {
  display: grid;
  gap: 0.8rem;
  margin: 0;
  padding: 0;
  list-style: none;

  li { display: grid; grid-template: auto 1fr / 10rem minmax(0, 1fr); align-items: start; gap: 0.35rem 0.7rem; margin: 0; }
}

.sheet {
  grid-row: span 2;
  display: block;
  width: 100%;
  padding: 0;
  overflow: hidden;
  border: 1px solid var(--border);
  border-radius: 0.35rem;

  &[aria-current="true"] { box-shadow: 0 0 0 2px var(--primary); }
}

/* At this size the squares would drown the writing. */
@media screen {
  .sheet :global(.paper) { --rule: transparent; }
  .sheet :global(path:not(.highlight)) { stroke-width: 10; }
}

.caption {
  display: grid;
  gap: 0.15rem;
  font-size: 0.82rem;
  line-height: 1.25;
  overflow-wrap: anywhere;

  p { padding-inline-start: 0.4rem; border-inline-start: 3px solid var(--question); }
}

.inclusion { justify-self: start; font-size: 0.82rem; line-height: 1.25; }
.is-out .sheet :global(.paper) { opacity: 0.35; }
.is-out .caption { color: var(--muted-foreground); }

.printed-title { display: none; }

@media print {
  .parcel, .group > header, .caption .muted, .inclusion, .stills li.is-out { display: none; }
  .printed-title { display: block; font: italic 1.6rem Georgia, serif; }
  .stills li { grid-template: none / 1fr; gap: 0.3rem; break-inside: avoid; }
  .sheet { grid-row: auto; }
  .sheet[aria-current] { box-shadow: none; }
  .caption { font-size: 1rem; }
}
