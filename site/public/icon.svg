<svg xmlns="http://www.w3.org/2000/svg" viewBox="0 0 32 32">
  <rect width="32" height="32" rx="7" fill="#0a1725"/>
  <path d="M24 5v7l-8 2v6l-8 2v5" fill="none" stroke="#52d1f5" stroke-width="3" stroke-linecap="round" stroke-linejoin="round"/>
</svg>
