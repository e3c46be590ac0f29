<svg xmlns="http://www.w3.org/2000/svg" viewBox="-16 -16 32 32">
  <rect x="-16" y="-16" width="32" height="32" rx="6" fill="#ff8a3d"/>
  <circle r="13.5" fill="#121724"/>
  <path d="M7.5 1.5A7.5 7.5 0 1 1 0-6" fill="none" stroke="#ff8a3d" stroke-width="3.5" stroke-linecap="round"/>
  <path d="M-1-12L8-6L-1 0z" fill="#ff8a3d"/>
</svg>
