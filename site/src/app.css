.desk {
  display: grid;
  grid-template-rows: auto minmax(0, 1fr);
  gap: 0.6rem;
  min-height: 100dvh;
  padding: 0.7rem 1.25rem 0.9rem;
  background: radial-gradient(ellipse at 40% 45%, #3b2a1d, var(--desk) 75%);
  color: var(--paper);
}
.playing { height: 100dvh; min-height: 38rem; }

header { display: flex; flex-wrap: wrap; align-items: center; gap: 0.5rem 2rem; }
hgroup { flex: 1; }
h1 { margin: 0; font-size: 1.75rem; font-weight: normal; font-variant: small-caps; letter-spacing: 0.04em; }
hgroup p { margin: 0; color: var(--faded); font-style: italic; }
nav { display: flex; gap: 0.5rem; width: 20.5rem; }
nav button { flex: auto; padding-inline: 0.5rem; }
nav button:first-child { min-width: 8.4rem; }

.tallies { display: flex; gap: 1.5rem; margin: 0; text-align: center; }
.tallies dt { color: var(--faded); font-size: 0.85rem; }
.tallies dd { margin: 0; font-size: 1.3rem; line-height: 1.2; color: var(--gold); }

/* This line takes its width from the tallies and keeps room for her best, so it can't move the map. */
.targets {
  contain: inline-size;
  display: grid;
  grid-template-columns: auto auto 5.6em;
  justify-content: space-between;
  margin: 0;
  border-top: 1px solid var(--border);
  font-size: min(0.85rem, 4vw);
  line-height: 1.3;
  white-space: nowrap;
}
.targets div { display: flex; gap: 0.3em; }
.targets div:nth-child(3) { justify-content: end; }
.targets dt { color: var(--faded); font-size: 1em; }
.targets dd { margin: 0; color: var(--gold); }

.table { display: grid; grid-template: minmax(0, 1fr) auto / minmax(0, 1fr) 20.5rem; gap: 0.6rem 1.25rem; }
.parchment { min-height: 0; }
aside { grid-row: span 2; display: flex; flex-direction: column; gap: 0.6rem; min-height: 0; }

/* On a narrow screen the page scrolls, and the window sits beside her roads, under the map. */
@media (max-width: 58rem) {
  .desk { grid-template-columns: minmax(0, 1fr); padding-inline: 0.6rem; }
  .playing { height: auto; }
  header { gap: 0.4rem 1rem; }
  hgroup { flex-basis: 100%; }
  h1 { font-size: 1.5rem; }
  hgroup p { font-size: 0.9rem; }
  .progress { flex: 1; }
  .tallies { justify-content: space-between; gap: 0.75rem; white-space: nowrap; }
  .tallies dd { font-size: 1.1rem; }
  nav { flex: 1; }

  .table { grid-template: none / minmax(0, 1fr); align-content: start; }

  /* The zoom buttons go below the map's frame, where they cover none of it. */
  .parchment :global(.zoomable-frame) { height: auto; aspect-ratio: 1000 / 720; }
  .parchment :global(.zoomable-buttons) { position: static; justify-content: end; margin-top: 0.25rem; }

  aside { display: grid; grid-template-columns: auto minmax(0, 1fr); gap: 0.4rem 0.9rem; align-items: start; grid-row: auto; }
}

/* On an upright one the map stays at the top, so she can watch it as she uses what scrolls under it. */
@media (max-width: 58rem) and (orientation: portrait) {
  .table { display: flex; flex-direction: column; --map-height: min(72vw, 60svh); }
  .parchment { position: sticky; top: 0; z-index: 1; margin: 0 -0.6rem -0.25rem; padding: 0 0.6rem 0.25rem; background: var(--desk); }
  .parchment :global(.zoomable-frame) { width: 100%; max-height: var(--map-height); }

  /* The paper's grain stays on top of it. */
  :global(body)::after { z-index: 1; }

  /* Whatever is tabbed to is scrolled clear of the map and its buttons. */
  .parchment ~ :global(*) :global(*) { scroll-margin-top: calc(var(--map-height) + 3rem); }
}
