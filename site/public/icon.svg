<svg xmlns="http://www.w3.org/2000/svg" viewBox="0 0 32 32">
  <rect width="32" height="32" rx="7" fill="#ffd21f"/>
  <path d="M0 16H7M25 16H32M7 9L25 23V9L7 23Z" fill="#fff" stroke="#1d2733" stroke-width="2.5" stroke-linejoin="round"/>
</svg>
