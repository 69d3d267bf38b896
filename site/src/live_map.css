.map { display: block; width: 100%; height: 100%; user-select: none; }
.map :global(.town), .map :global(.road) { cursor: pointer; }

.map :global(.town:focus) { outline: none; }
.map :global(.town:hover .reach), .map :global(.town:focus-visible .reach) {
  fill: #fff8e088;
  stroke: var(--ink);
  stroke-dasharray: 3 3;
}

.map :global(.picked .glow) { stroke: #4b7fc480; }
.map :global(.traced .glow) { stroke: #eeb226aa; }
