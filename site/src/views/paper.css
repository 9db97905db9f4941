.paper {
  --rule: #dbe6f3;
  display: block;
  width: 100%;
  background:
    linear-gradient(90deg, var(--rule) 1px, transparent 0) 0 0 / calc(100% / 32) 100%,
    linear-gradient(var(--rule) 1px, transparent 0) 0 0 / 100% calc(100% / 18),
    #fffefb;
  fill: none;
  stroke-linecap: round;
  stroke-linejoin: round;
}

.highlight { mix-blend-mode: multiply; }

.halos { stroke: #bfe3ff; }
.halos.is-doomed { stroke: #ffc4c0; }
