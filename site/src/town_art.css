.town-art { stroke: var(--ink); stroke-width: 0.9; stroke-linejoin: round; }
.walls { fill: #fbf3dc; }
.door { fill: var(--ink); stroke: none; }
.paint-red .roof { fill: #c2452d; }
.paint-blue .roof { fill: #3f73a8; }
.paint-gold .roof { fill: #e8b530; }
