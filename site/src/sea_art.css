g { stroke-linejoin: round; }
.beast, .rose, .scale-bar { fill: none; stroke: var(--ink); stroke-width: 1; }
text { fill: var(--ink); stroke: none; font-size: 13px; font-style: italic; text-anchor: middle; }

.serpent { --hide: #6f9a6a; --girth: 9px; }
.whale { --hide: #7f9cab; }
.kraken { --hide: #c9795c; --girth: 5.5px; }
.hide { fill: var(--hide); }
.limb-ink { stroke-width: calc(var(--girth) + 2px); }
.limb { stroke: var(--hide); stroke-width: var(--girth); }
.kraken .limb, .kraken .limb-ink { stroke-linecap: round; }
.spines { stroke: var(--vermilion); stroke-width: 16; stroke-dasharray: 1.5 4; }
.scales { stroke: #f6ebc9; stroke-width: 2; stroke-linecap: round; stroke-dasharray: 0 5; }
.fin { fill: #c75b3c; }
.tongue { stroke: var(--vermilion); stroke-width: 1.2; }
.eye, .teeth, .lit { fill: #fbf3dc; }
.teeth, .hatch { stroke-width: 0.7; }
.pupil { fill: var(--ink); stroke: none; }
.wash, .spout { stroke: #3f7470; stroke-width: 1.3; stroke-linecap: round; }

.rose, .scale-bar { stroke-width: 0.7; }
.shaded { fill: var(--ink); }
.north { fill: var(--vermilion); }
