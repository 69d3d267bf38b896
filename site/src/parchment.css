.sheet path { fill: none; stroke-linejoin: round; }
.sheet .paper { fill: #d9d2ac; }
.sheet .land { fill: #f0e0b6; }
.shore { stroke: var(--ink); stroke-width: 3; }
.ripple { stroke: #4f8a83; stroke-opacity: 0.13; }
.ripple-1 { stroke-width: 36; }
.ripple-2 { stroke-width: 20; }
.ripple-3 { stroke-width: 8; stroke-opacity: 0.25; }
.rivers { stroke: #5d8f8c; stroke-width: 1.6; stroke-linecap: round; }
.sheet .trees { fill: #a9b178; stroke: #66703f; stroke-width: 0.7; opacity: 0.7; }
.sheet .peaks { fill: #e9d5a4; stroke: #8a6a43; stroke-width: 1; }
.sheet .shade { fill: #8a6a43; fill-opacity: 0.45; }
.graticule { stroke: #8a4b2a; stroke-opacity: 0.28; stroke-width: 0.7; }
.scorch { stroke: #8d5b25; stroke-opacity: 0.1; }
.scorch-1 { stroke-width: 44; stroke-opacity: 0.06; }
.scorch-2 { stroke-width: 18; }
.scorch-3 { stroke-width: 4; stroke-opacity: 0.5; }

text { text-anchor: middle; fill: var(--ink); }

.track { fill: none; stroke: #64482b; stroke-width: 2; stroke-linecap: round; stroke-dasharray: 1 5; }
.days circle { fill: #f7ecce; stroke: #7a5c3c; stroke-width: 0.8; }
.days text { font-size: 13px; font-style: italic; }
.glow { fill: none; stroke: transparent; stroke-width: 13; stroke-linecap: round; transition: stroke 0.2s; }
.suspect .track { stroke: var(--vermilion); stroke-width: 2.2; stroke-dasharray: 5 5; }
.suspect .days circle { stroke: var(--vermilion); stroke-width: 1.6; }
.suspect .days text { fill: var(--vermilion); font-weight: bold; }

/* A guess is in pencil. On a suspect road, it keeps the red ring. */
.guessed .days circle { fill: #eeece4; stroke-width: 1.3; stroke-dasharray: 3 2; }
.guessed:not(.suspect) .days circle { stroke: var(--pencil); }
.guessed .days text { fill: var(--pencil); font-weight: normal; }

.traveled .track { stroke: var(--ink); stroke-width: 2.2; stroke-dasharray: none; }
.traveled .days circle { fill: var(--ink); stroke: none; }
.traveled .days text { fill: #f7ecce; font-style: normal; font-weight: bold; }

.reach { fill: transparent; }
.name, .alias {
  font-style: italic;
  paint-order: stroke;
  stroke: #f0e0b6;
  stroke-width: 3.5;
  stroke-linejoin: round;
}
.alias { fill: var(--vermilion); }

.halo { fill: #fff8e0; fill-opacity: 0.55; stroke: var(--vermilion); stroke-width: 1.5; }
.token, .halo { pointer-events: none; }
.pin { transition: translate 0.25s; }
.pin path { fill: var(--vermilion); stroke: #5c1508; }
.pin circle { fill: #fff3d2; }

/* In a town, the pin rises clear of the roofs. */
.resting .pin { translate: 0 -25px; }
