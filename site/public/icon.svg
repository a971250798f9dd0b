<svg xmlns="http://www.w3.org/2000/svg" viewBox="0 0 32 32">
  <rect width="32" height="32" rx="7" fill="#3a4c9c"/>
  <path d="M16 25 7.5 16a5 5 0 1 1 8.5-4.5A5 5 0 1 1 24.5 16z" fill="none" stroke="#fff" stroke-width="3" stroke-linejoin="round"/>
</svg>
