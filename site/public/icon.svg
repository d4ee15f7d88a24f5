<svg xmlns="http://www.w3.org/2000/svg" viewBox="0 0 32 32">
  <rect width="32" height="32" rx="6" fill="#1b3149"/>
  <path d="M 9 23 h 14 v -14" fill="none" stroke="#fdf8ea" stroke-width="10" stroke-linecap="square"/>
  <circle cx="22" cy="22" r="8" fill="#f5c044" stroke="#1b3149" stroke-width="2"/>
</svg>
