.wax-seal { display: inline-flex; align-items: center; gap: 0.4em; color: var(--wax); font-variant: small-caps; white-space: nowrap; }
.is-gold { --wax: #ecc044; }
.is-silver { --wax: #cfd4da; }
.is-bronze { --wax: #d68f58; }

svg { width: 2.2em; height: 2.2em; }
.wax { fill: var(--wax); stroke: #0006; }
circle { fill: #0002; stroke: #0005; stroke-width: 1.2; }
.star { fill: #fff9; stroke: #0006; stroke-width: 0.6; }
