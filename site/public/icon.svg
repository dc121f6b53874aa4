<svg xmlns="http://www.w3.org/2000/svg" viewBox="0 0 32 32">
  <rect width="32" height="32" rx="7" fill="#ffc21a"/>
  <g fill="#1b1a22">
    <circle cx="10.5" cy="21.5" r="7"/>
    <circle cx="17" cy="15" r="5"/>
    <path d="M17 15 27 5" stroke="#1b1a22" stroke-width="3" stroke-linecap="round"/>
  </g>
</svg>
