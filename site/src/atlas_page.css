.atlas { width: min(60rem, 100vw - 1rem); max-width: none; padding: 0 min(1.5rem, 3vw) 1rem; scroll-padding-block: 4.5rem 1rem; }
header { position: sticky; top: 0; z-index: 1; display: flex; justify-content: space-between; align-items: center; margin: 0; padding: 0.8rem 0; background: var(--popover); }
header h2 { margin: 0; font-size: 1.5rem; font-variant: small-caps; font-weight: normal; letter-spacing: 0.04em; }

ol { display: grid; grid-template-columns: repeat(auto-fill, minmax(min(17rem, 100%), 1fr)); gap: 0.6rem; margin: 0; padding: 0; list-style: none; }

li {
  display: grid;
  grid-template-columns: 7.5rem minmax(0, 1fr);
  align-items: center;
  gap: 0.5rem 0.7rem;
  margin: 0;
  padding: 0.55rem;
  border-radius: 4px;
  background: var(--desk);
  font-size: 0.95rem;
}
svg { width: 100%; border-radius: 2px; background: #c3c7a3; }
path { fill: #f0e0b6; fill-rule: evenodd; stroke: var(--ink); stroke-width: 0.9; stroke-linejoin: round; }
li :global(.wax-seal) { font-size: 0.85rem; }
h3 { margin: 0; font-size: 1.2rem; font-weight: normal; }
li p { margin: 0; color: var(--faded); }
b { color: var(--gold); font-weight: normal; }
