<svg xmlns="http://www.w3.org/2000/svg" viewBox="-16 -16 32 32">
  <rect x="-16" y="-16" width="32" height="32" rx="7" fill="#0c1a18"/>
  <g transform="rotate(-45)" fill="#ffb030">
    <path d="M-7-9-3-5 5 5 9 8M-7 9-3 5 5-5 9-8M1-10V10M14-4 8 0 14 4" fill="none" stroke="#ffb030" stroke-width="1.3"/>
    <ellipse cx="-7" rx="5.5" ry="3.8"/>
    <ellipse cx="1" rx="3.8" ry="2.2"/>
    <circle cx="7" r="3.1"/>
  </g>
</svg>
