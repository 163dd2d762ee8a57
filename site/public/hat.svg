<svg xmlns="http://www.w3.org/2000/svg" viewBox="-28 -28 56 56">
  <circle r="28" fill="#ffc857"/>
  <g transform="rotate(-14)">
    <path d="M-14 9 L-12 -12 Q0 -17 12 -12 L14 9 Z" fill="#211c2b"/>
    <path d="M-14 9 L-13.3 1 H13.3 L14 9 Z" fill="#d2352f"/>
    <path d="M-21 8 L-14 10.5 H14 L21 8" fill="none" stroke="#211c2b" stroke-width="4.5" stroke-linecap="round"/>
  </g>
</svg>
