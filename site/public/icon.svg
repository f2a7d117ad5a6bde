<svg xmlns="http://www.w3.org/2000/svg" viewBox="0 0 32 32">
  <rect width="32" height="32" rx="7" fill="#211c58"/>
  <path d="M19 4l-6 7 4 4-8 5 1 8M17 15l6 5-1 8" fill="none" stroke="#ffd37a" stroke-width="3" stroke-linecap="round" stroke-linejoin="round"/>
</svg>
