<svg xmlns="http://www.w3.org/2000/svg" viewBox="-16 -16 32 32">
  <circle r="16" fill="#f0e0b6"/>
  <path d="M0-14L3-3 14 0 3 3 0 14-3 3-14 0-3-3Z" fill="#3a2717"/>
  <path d="M0-14L3-3 0 0-3-3Z" fill="#b5361c"/>
</svg>
