<svg xmlns="http://www.w3.org/2000/svg" viewBox="0 0 32 32">
  <rect width="32" height="32" rx="8" fill="#0f5a5b"/>
  <path d="M8 11h16m-4-4 4 4-4 4M24 21H8m4-4-4 4 4 4" fill="none" stroke="#7ee8bd" stroke-width="2.5" stroke-linecap="round" stroke-linejoin="round"/>
</svg>
