@import "stet/look";

@palette { color: #1f4fc4; gray: warm }

:root {
  --radius: 0.6rem;
  --font-size: 15px;
  --desk: light-dark(#f3efe6, #16171b);
  --question: #ffd84d;
  --on-question: #3a2c00;
  --cut: light-dark(#d0312d, #ff7b72);
}

body { background: var(--desk); }

.app {
  display: grid;
  grid-template: "bar bar" auto "desk side" minmax(0, 1fr) / minmax(0, 1fr) 21.5rem;
  height: 100dvh;
  min-height: 34rem;
}

.desk {
  grid-area: desk;
  display: grid;
  grid-template: minmax(0, 1fr) auto / minmax(0, 1fr);
  gap: 0.9rem;
  padding: 1rem 1.25rem;
}

/* The board is as large as the window allows, in either direction. */
.easel {
  container-type: size;
  display: grid;
  place-items: center;
}

.frame {
  position: relative;
  width: min(100cqw, 100cqh * 16 / 9);
  overflow: hidden;
  border-radius: var(--radius);
  box-shadow: 0 0 0 1px #0000001a, 0 10px 30px -12px #3a2c0059;
}

.deck {
  display: grid;
  grid-template-columns: minmax(0, 1fr);
  gap: 0.4rem;
  padding: 0.6rem 1rem;
  border: 1px solid var(--border);
  border-radius: var(--radius);
  background: var(--card);
}

.side {
  grid-area: side;
  display: flex;
  flex-direction: column;
  border-inline-start: 1px solid var(--border);
  background: var(--card);
}

.panel {
  display: grid;
  grid-template-columns: minmax(0, 1fr);
  align-content: start;
  gap: 1.1rem;
  margin: 0;
  padding: 1rem;
  overflow-y: auto;

  h2 { margin: 0; font-size: 1rem; }
  p { margin: 0; }
}

.hints {
  display: grid;
  gap: 0.6rem;
  margin: 0;
  padding: 0.8rem;
  border-radius: var(--radius);
  background: var(--muted);
  font-size: 0.92rem;
  list-style: none;

  li { display: grid; grid-template-columns: auto 1fr; gap: 0.6rem; margin: 0; }
  svg { margin-top: 0.15rem; color: var(--primary-text); }
}

/* A titled list in the side panel. Each row is a subject to look at, and then its buttons. */
.group {
  display: grid;
  gap: 0.35rem;
  outline: none;

  > header { display: flex; align-items: center; justify-content: space-between; gap: 0.5rem; min-height: 1.9rem; }
}

.rows {
  margin: 0;
  padding: 0;
  list-style: none;

  li { display: flex; align-items: center; gap: 0.25rem; margin: 0; }
  li > :not(.subject) { flex: none; }
  small { display: block; color: var(--muted-foreground); }
}

.subject {
  display: flex;
  flex: 1;
  align-items: center;
  justify-content: start;
  gap: 0.65rem;
  min-width: 0;
  margin-inline-start: -0.35rem;
  padding: 0.25rem 0.35rem;
  border-radius: var(--radius);
  line-height: 1.25;
  text-align: start;
  overflow-wrap: anywhere;

  &:hover { background: var(--muted); }
}

.tile {
  display: grid;
  flex: none;
  place-items: center;
  width: 2.75rem;
  height: 2.25rem;
  border-radius: 0.35rem;
  background: var(--muted);
  color: var(--muted-foreground);
}

/* Toasts go above the board, where they cover no control. */
.toasts { --toasts-inset: 4.2rem 23rem auto auto; }

/* While she records, nothing may cover the board. The timeline takes no input then, so it can be. */
.is-recording .timeline { anchor-name: --timeline; }
.is-recording .toasts { --toasts-inset: auto 0.75rem 0.75rem auto; width: 20rem; }
.is-recording ~ #notices { position-anchor: --timeline; top: anchor(top); bottom: auto; margin-block: 0; }

@media screen and (width < 58rem) {
  .app {
    grid-template: "bar" auto "desk" auto "side" 1fr / minmax(0, 1fr);
    height: auto;
    min-height: 100dvh;
  }

  .desk { grid-template-rows: auto auto; padding: 0.6rem; gap: 0.6rem; }
  .easel { container-type: normal; }
  .frame { width: min(100%, 90dvh * 16 / 9); }
  .deck { padding-inline: 0.7rem; }
  .side { border-inline-start: 0; border-top: 1px solid var(--border); }
  .toasts { --toasts-inset: auto 0.6rem 0.6rem auto; }
  .is-recording .toasts { position-anchor: --timeline; --toasts-inset: anchor(top) 0.6rem auto auto; }
}

/* Under Share, a printout is just the still pages. */
@media print {
  body { background: none; }
  .app { display: block; height: auto; }
  .app:has(.stills) > :not(.side) { display: none; }
  .side { border: 0; }
  .panel { overflow: visible; }
  .easel { container-type: normal; }
  .frame { width: 100%; }
}
