.toolbox { display: flex; flex-wrap: wrap; align-items: center; gap: 0.5rem; min-height: 2.75rem; }

.record { min-width: 6.5rem; }
.lamp { width: 0.75rem; height: 0.75rem; border-radius: 50%; background: #d0312d; }

.is-running {
  background: #c42a26;
  color: white;

  .lamp { background: white; }
}

.clock { font-variant-numeric: tabular-nums; }

.tools { display: flex; gap: 0.15rem; margin-inline: auto; }
.tool { width: 2.5rem; height: 2.5rem; }
.tool[aria-pressed="true"] { box-shadow: inset 0 0 0 2px var(--primary); }

.swatch, .highlighter { flex: none; width: 1.35rem; height: 1.35rem; border-radius: 50%; box-shadow: 0 0 0 1px #fff8; }
.highlighter { display: grid; place-items: center; background: var(--question); color: var(--on-question); font-size: 0.8rem; }
