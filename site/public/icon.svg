<svg xmlns="http://www.w3.org/2000/svg" viewBox="0 0 32 32">
  <rect width="32" height="32" rx="7" fill="#efcf96"/>
  <path d="M5 24l6-16l3 16l6-16l2 12l5-9" fill="none" stroke="#c2301c" stroke-width="3" stroke-linecap="round" stroke-linejoin="round"/>
</svg>
