<svg xmlns="http://www.w3.org/2000/svg" viewBox="0 0 32 32">
  <rect width="32" height="32" rx="7" fill="#111c33"/>
  <circle cx="16" cy="19" r="7.5" fill="none" stroke="#ffd84d" stroke-width="3"/>
  <path d="M16 12l-4.5-4.5 2-3h5l2 3z" fill="#dff6ff"/>
</svg>
