<svg xmlns="http://www.w3.org/2000/svg" viewBox="0 0 32 32">
  <rect width="32" height="32" rx="7" fill="#ffc21a"/>
  <g fill="#2b2622">
    <rect x="3" y="22" width="16" height="5" rx="2.5"/>
    <path d="M4 21v-5h4v-5h6l2 5v5zM24 16h5l-1 5-6 1z"/>
  </g>
  <path d="M15 18l6-11 6 9" fill="none" stroke="#2b2622" stroke-width="2.6" stroke-linejoin="round"/>
</svg>
