.timeline { position: relative; margin-inline: 0.5rem; user-select: none; }

.flags { position: relative; height: 1.5rem; }

.flag {
  position: absolute;
  z-index: 2;
  display: grid;
  place-items: center;
  width: 1.4rem;
  height: 1.4rem;
  min-height: 0;
  padding: 0;
  translate: -50%;
  border-radius: 50%;
  background: var(--question);
  color: var(--on-question);
  font-size: 0.85rem;
  font-weight: 700;

  &::after {
    content: "";
    position: absolute;
    top: 100%;
    left: calc(50% - 1px);
    height: 3.35rem;
    border-left: 2px solid var(--question);
    pointer-events: none;
  }
}

/* The strip stays the color of paper in the dark too, since it shows the inks. */
.strip {
  position: relative;
  height: 3.25rem;
  overflow: hidden;
  border-radius: 0.35rem;
  background: #f6f4ee;
  cursor: text;
  touch-action: pan-y;

  svg { display: block; width: 100%; height: 100%; }

  /* As on the paper, a touch mustn't begin on what a drag can remove. A mouse needs the cursors. */
  @media (hover: none) { > * { pointer-events: none; } }
}

.chosen {
  position: absolute;
  inset-block: 0;
  border: solid #d0312d;
  border-width: 1px 3px;
  border-radius: 0.3rem;
  background: #d0312d26;
  cursor: ew-resize;
}

.silence {
  position: absolute;
  inset-block: 0;
  background: repeating-linear-gradient(-45deg, #0000 0 5px, #3a2c001f 5px 7px);
}

.life { position: absolute; bottom: 0; height: 4px; min-width: 4px; background: #d0312d; }

.moved { fill: #7a5cc7; background: #7a5cc7; }
.erased { fill: #e88aa6; background: #e88aa6; }

.legend {
  display: flex;
  gap: 1rem;
  margin-inline: auto 0.5rem;
  color: var(--muted-foreground);
  font-size: 0.8rem;

  span { display: flex; align-items: center; gap: 0.35rem; }
  .moved { width: 5px; height: 5px; }
  .erased { width: 3px; height: 0.9rem; }
  .silence { position: static; width: 1.1rem; height: 0.9rem; background-color: #f6f4ee; }

  @media (width < 40rem) { display: none; }
}

.ruler {
  position: relative;
  height: 1.6rem;
  color: var(--muted-foreground);
  font-size: 0.75rem;

  span {
    position: absolute;
    top: 0;
    padding: 0.45rem 0 0 0.25rem;
    border-left: 1px solid var(--border);
    line-height: 1;
  }

  .is-last { display: none; }

  /* The slider is the needle's handle. It's half a thumb wider on each side, so that they line up. */
  input {
    position: absolute;
    inset: 0 -8px;
    width: calc(100% + 16px);
    height: 100%;
    min-height: 0;
    margin: 0;
    opacity: 0;
    cursor: ew-resize;
  }
}

.needle {
  position: absolute;
  inset-block: 1.5rem 1rem;
  width: 2px;
  translate: -1px;
  background: var(--primary);
  pointer-events: none;

  &::after {
    content: "";
    position: absolute;
    inset: auto -6px -8px;
    height: 14px;
    border-radius: 50%;
    background: inherit;
    box-shadow: 0 0 0 2px var(--card);
  }
}

.ruler:has(:focus-visible) + .needle::after { outline: 2px solid var(--primary); outline-offset: 2px; }
