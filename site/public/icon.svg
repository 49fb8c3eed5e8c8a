<svg xmlns="http://www.w3.org/2000/svg" viewBox="0 0 32 32">
  <rect x="5" y="3" width="22" height="22" rx="5" fill="#f6ecd9" transform="rotate(14 16 14)"/>
  <g fill="#14121c"><circle cx="12" cy="8" r="2.2"/><circle cx="16" cy="14" r="2.2"/><circle cx="20" cy="20" r="2.2"/></g>
  <path d="M0 24q8-5 16-1t16-1v10H0z" fill="#e08a4c"/>
</svg>
