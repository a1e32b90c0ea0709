<svg xmlns="http://www.w3.org/2000/svg" viewBox="-16 -16 32 32">
  <g transform="rotate(20)">
    <path d="M0-14C7-14 10-8 10 0S7 14 0 14C-6 14-9 11-9 7C-9 4-7 2-7.5 0S-9-4-9-7C-9-11-6-14 0-14Z" fill="#82bd51" stroke="#27501f" stroke-width="1.5"/>
    <path d="M-3-6h.1M4-6h.1" stroke="#fff" stroke-width="6" stroke-linecap="round"/>
    <path d="M-3-6.7h.1M4-6.7h.1" stroke="#1d3317" stroke-width="3.4" stroke-linecap="round"/>
  </g>
</svg>
