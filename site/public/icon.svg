<svg xmlns="http://www.w3.org/2000/svg" viewBox="0 0 32 32" fill="#f2b65a">
  <rect width="32" height="32" rx="7" fill="#14121f"/>
  <path d="M16 15c4 0 8 6 7 9s-4 1-7 1-6 2-7-1 3-9 7-9z"/>
  <circle cx="7" cy="15" r="2.6"/>
  <circle cx="12.5" cy="9" r="2.8"/>
  <circle cx="19.5" cy="9" r="2.8"/>
  <circle cx="25" cy="15" r="2.6"/>
</svg>
