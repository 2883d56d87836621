<svg xmlns="http://www.w3.org/2000/svg" viewBox="0 0 32 32">
  <rect width="32" height="32" rx="7" fill="#232a3d"/>
  <circle cx="21" cy="21" r="7" fill="#f5b942"/>
  <path d="M13 13v17M13 13V3M13 13l-8.7 5M13 13l8.7 5" stroke="#fff" stroke-width="2.4" stroke-linecap="round"/>
</svg>
