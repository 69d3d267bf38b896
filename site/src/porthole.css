.porthole {
  position: relative;
  flex: none;
  width: clamp(9.5rem, 27dvh, 17rem);
  margin: 0.5rem auto 0.3rem;
  border-radius: 50%;
  box-shadow: 0 0 0 2px #5d4215, 0 0 0 6px #c9a24b, 0 0 0 8px #6f511c, 0 8px 22px #000;
}
.porthole::after {
  content: "";
  position: absolute;
  inset: 0;
  border-radius: 50%;
  background: radial-gradient(circle at 30% 22%, #fff3, transparent 40%);
  box-shadow: inset 0 0 22px #0008;
}
svg { display: block; width: 100%; border-radius: 50%; background: #2f7fa3; }
path { stroke-linejoin: round; stroke-linecap: round; }

.wave, .tuft, .shallows, .lane, .river, .verge, .dirt { fill: none; }
.wave { stroke: #bfe6f0; stroke-opacity: 0.6; stroke-width: 0.7; }
.tuft { stroke: #3f6d2c; stroke-opacity: 0.5; stroke-width: 0.6; }
.shallows { stroke: #6cc3cf; stroke-opacity: 0.55; stroke-width: 16; }
.lane { stroke: #fff; stroke-opacity: 0.6; stroke-width: 0.9; stroke-dasharray: 2 4; }
.beach { fill: #efdca2; stroke: #f2fbf8; stroke-width: 1.2; }
.meadow { fill: #8dbb5a; }
.upland { fill: #a1c263; }
.moor { fill: #b8c478; }
.river { stroke: #55accb; stroke-width: 3; }
.verge { stroke: #a58650; stroke-width: 4.6; }
.dirt { stroke: #e4cb92; stroke-width: 3.2; }
.square { fill: #e4cb92; }

.shadow { fill: #1d3a14; fill-opacity: 0.3; }
.trunks { stroke: #5d4026; stroke-width: 1.2; }
.crowns { fill: #38763a; }
.glints { fill: #57994a; }
.rock { fill: #a39b8e; }
.cliff { fill: #787168; }
.snow { fill: #fff; }

.traveler { stroke: #2c1a0e; stroke-width: 0.5; }
.traveler .shadow { stroke: none; }
.west { scale: -1 1; }
.staff { stroke-width: 0.9; }
.pack { fill: #8a5a2e; }
.cloak { fill: #d23b1e; }
.face { fill: #e9b98c; }
.hat { fill: #4b3420; }
.sail { fill: #fffaf0; }

@media (prefers-reduced-motion: no-preference) {
  .walking .figure { animation: stride 0.25s ease-in-out infinite alternate; }
}
@keyframes stride {
  from { rotate: -4deg; }
  to { rotate: 5deg; translate: 0 -0.8px; }
}

@media (max-width: 58rem) {
  .porthole { grid-row: span 2; width: clamp(7.5rem, 30vw, 14rem); margin-inline: 0.5rem 0.2rem; }
}
