.paper {
  --rule: #dbe6f3;
  display: block;
  width: 100%;
  background:
    linear-gradient(90deg, var(--rule) 1px, transparent 0) 0 0 / calc(100% / 32) 100%,
    linear-gradient(var(--rule) 1px, transparent 0) 0 0 / 100% calc(100% / 18),
    #fffefb;

  /* A touch that began on a stroke would no longer be heard once that stroke was erased. */
  > * { pointer-events: none; }
}

.paper, .ghosts, .snippet {
  fill: none;
  stroke-linecap: round;
  stroke-linejoin: round;
}

.highlight { mix-blend-mode: multiply; }

.halos { stroke: #bfe3ff; }
.halos.is-doomed { stroke: #ffc4c0; }

/* There can be thousands of these, so they have a layer that isn't painted again as the pen moves. */
.ghosts { position: absolute; inset: 0; width: 100%; pointer-events: none; will-change: transform; }
.upcoming { stroke-opacity: 0.25; }
.replaced { stroke: #d0312d; stroke-opacity: 0.5; stroke-width: 5; stroke-dasharray: 0 9; }

.marquee { fill: #1f4fc40f; stroke: #1f4fc4; stroke-width: 2; stroke-dasharray: 8 8; }

.snippet {
  flex: none;
  width: 2.75rem;
  height: 2.25rem;
  border: 1px solid var(--border);
  border-radius: 0.35rem;
  background: #fffefb;
}
