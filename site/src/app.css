.desk {
  display: grid;
  grid-template-rows: auto minmax(0, 1fr);
  gap: 0.6rem;
  min-height: 100dvh;
  padding: 0.7rem 1.25rem 0.9rem;
  background: radial-gradient(ellipse at 40% 45%, #3b2a1d, var(--desk) 75%);
  color: var(--paper);
}
.playing { height: 100dvh; min-height: 38rem; }

header { display: flex; flex-wrap: wrap; align-items: center; gap: 0.5rem 2rem; }
hgroup { flex: 1; }
h1 { margin: 0; font-size: 1.75rem; font-weight: normal; font-variant: small-caps; letter-spacing: 0.04em; }
hgroup p { margin: 0; color: var(--faded); font-style: italic; }
nav { display: flex; gap: 0.5rem; width: 20.5rem; }
nav button { flex: 1; }

.tallies { display: flex; gap: 1.5rem; margin: 0; text-align: center; }
.tallies dt { color: var(--faded); font-size: 0.85rem; }
.tallies dd { margin: 0; font-size: 1.3rem; line-height: 1.2; color: var(--gold); }

.table { display: grid; grid-template: minmax(0, 1fr) auto / minmax(0, 1fr) 20.5rem; gap: 0.6rem 1.25rem; }
.parchment { min-height: 0; }
aside { grid-row: span 2; display: flex; flex-direction: column; gap: 0.6rem; min-height: 0; }
