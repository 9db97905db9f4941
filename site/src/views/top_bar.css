.bar {
  grid-area: bar;
  display: flex;
  flex-wrap: wrap;
  align-items: center;
  gap: 0.4rem 1rem;
  padding: 0.55rem 1.25rem;
  border-bottom: 1px solid var(--border);
  background: var(--card);
}

h1 {
  display: flex;
  align-items: center;
  gap: 0.6rem;
  margin: 0;
  font-size: 1.05rem;
  white-space: nowrap;
}

.logo {
  display: grid;
  place-items: center;
  width: 2rem;
  height: 2rem;
  border-radius: 0.5rem;
  background: #1f4fc4;
  color: var(--question);
}

.title {
  flex: 1 1 4rem;
  width: 0;
  max-width: 28rem;
  font: italic 1.15rem Georgia, "Liberation Serif", serif;
  text-overflow: ellipsis;

  &:not(:hover, :focus) { border-color: transparent; background: none; box-shadow: none; }
}

.commands { display: flex; align-items: center; gap: 0.25rem; margin-inline-start: auto; }

/* The tabs stand over the side panel that they change. */
.stages {
  align-self: stretch;
  width: 21.5rem;
  margin: -0.55rem -1.25rem -0.55rem 0;
  padding: 0 1rem;
  gap: 0;
  border: 0;
  border-inline-start: 1px solid var(--border);
  box-shadow: none;

  :global([role="tab"]) { flex: 1; height: auto; font-weight: 600; }
}

@media (width < 74rem) {
  .name { position: absolute; width: 1px; overflow: hidden; clip-path: inset(50%); }
}

@media (width < 58rem) {
  .stages { flex-basis: 100%; height: 2.6rem; margin: 0 0 -0.55rem; padding: 0; border: 0; }
}

.alert { flex-basis: 100%; margin: 0; }

@media (width < 40rem) {
  .bar { column-gap: 0.3rem; padding-inline: 0.6rem; }
  .commands { gap: 0; }
  .commands :global(button) { padding-inline: 0.5rem; }
}
