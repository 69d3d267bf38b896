.map { display: block; width: 100%; height: 100%; user-select: none; }
.map :global(.town), .map :global(.road) { cursor: pointer; }

.halo { fill: #fff8e0; fill-opacity: 0.55; stroke: var(--vermilion); stroke-width: 1.5; }
.token, .halo { pointer-events: none; }
.pin { transition: translate 0.25s; }
.pin path { fill: var(--vermilion); stroke: #5c1508; }
.pin circle { fill: #fff3d2; }

/* In a town, the pin rises clear of the roofs. */
.resting .pin { translate: 0 -25px; }

.map :global(.town:focus) { outline: none; }
.map :global(.town:hover .reach), .map :global(.town:focus-visible .reach) {
  fill: #fff8e088;
  stroke: var(--ink);
  stroke-dasharray: 3 3;
}

.map :global(.picked .glow) { stroke: #4b7fc480; }
.map :global(.traced .glow) { stroke: #eeb226aa; }
