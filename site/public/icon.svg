<svg xmlns="http://www.w3.org/2000/svg" viewBox="0 0 32 32">
  <rect width="32" height="32" rx="7" fill="#ffe3a1"/>
  <ellipse cx="18" cy="26" rx="11" ry="3" fill="#27897f"/>
  <path d="M13 14h3v12h-3z" fill="#6b4a2f"/>
  <ellipse cx="14.5" cy="11" rx="11" ry="7" fill="#4f8434"/>
</svg>
