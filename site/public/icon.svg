<svg xmlns="http://www.w3.org/2000/svg" viewBox="0 0 32 32">
  <rect width="32" height="32" rx="7" fill="#21130f"/>
  <circle cx="16" cy="19.5" r="4" fill="#e8264d"/>
  <path d="M3 24a13 16 0 0 1 26 0zM8 24Q9 12 20 9M24 24Q23 12 12 9" fill="none" stroke="#f5ad3a" stroke-width="1.8" stroke-linejoin="round"/>
</svg>
