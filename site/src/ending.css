.ending { display: grid; gap: 1rem; align-content: start; padding-bottom: 2rem; }
.ending > * { min-width: 0; }
hgroup, figcaption { text-align: center; }
h2 { margin: 0.5rem 0 0; color: var(--gold); font-size: 2.3rem; font-style: italic; font-weight: normal; outline: none; }
h3 { margin: 0.4rem 0 0; font-size: 1.25rem; font-variant: small-caps; font-weight: normal; letter-spacing: 0.04em; }
p { margin: 0; color: var(--faded); }
.summary { color: var(--paper); font-size: 1.1rem; }
.verdict { display: flex; flex-wrap: wrap; justify-content: center; align-items: center; gap: 0.3rem 1rem; margin-top: -0.7rem; font-size: 1.1rem; text-align: center; }
.verdict p { color: var(--paper); }

.pair { display: grid; grid-template-columns: 1fr 1fr; gap: 1.25rem; }
figure { margin: 0; }

/* On a low screen, a map leaves room for its caption and its legend. */
svg { display: block; width: 100%; max-height: max(100dvh - 9rem, 12rem); }
.truth { fill: none; stroke: #17509c; stroke-width: 2.5; stroke-linejoin: round; }
#second-map { outline: none; }
.taken :global(.glow) { stroke: var(--road-taken); stroke-width: 18; stroke-opacity: 0.7; }
.better :global(.glow) { stroke: var(--road-better); stroke-width: 18; stroke-opacity: 0.8; stroke-linecap: butt; stroke-dasharray: 11 6; }

.controls { display: flex; flex-wrap: wrap; justify-content: center; align-items: center; gap: 0.75rem 3rem; }
label { display: flex; align-items: center; gap: 0.6rem; white-space: nowrap; }
.replay { width: min(29rem, 100%); }
.replay input { flex: 1; min-width: 0; }

.stops { display: flex; flex-wrap: wrap; justify-content: center; gap: 0.2rem 0.4rem; max-width: 60rem; margin: 0 auto; padding: 0; list-style: none; }
.stops li { margin: 0; color: var(--faded); }
.stops li + li::before { content: "→" / ""; display: inline-block; margin-right: 0.4rem; color: var(--faded); }
.stops [aria-current="step"] { color: var(--gold); text-decoration: underline; text-underline-offset: 0.25em; }

@media (max-width: 40rem) {
  .pair { grid-template-columns: 1fr; }
}
@media (prefers-reduced-motion: no-preference) {
  .ending { animation: appear 0.8s; }
}
@keyframes appear {
  from { opacity: 0; }
}
