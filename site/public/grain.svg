<svg xmlns="http://www.w3.org/2000/svg" width="600" height="600">
  <filter id="stains" x="0" y="0" width="1" height="1">
    <feTurbulence type="fractalNoise" baseFrequency="0.01" numOctaves="5" seed="4" stitchTiles="stitch"/>
    <feColorMatrix values="0 0 0 0 0.2  0 0 0 0 0.1  0 0 0 0 0.02  0.5 0 0 0 -0.2"/>
  </filter>
  <filter id="fibers" x="0" y="0" width="1" height="1">
    <feTurbulence type="fractalNoise" baseFrequency="0.7" numOctaves="2" stitchTiles="stitch"/>
    <feColorMatrix values="0 0 0 0 0.1  0 0 0 0 0.05  0 0 0 0 0.01  0.3 0 0 0 -0.12"/>
  </filter>
  <rect width="600" height="600" filter="url(#stains)"/>
  <rect width="600" height="600" filter="url(#fibers)"/>
</svg>
