<svg xmlns="http://www.w3.org/2000/svg" viewBox="0 0 32 32">
  <circle cx="11" cy="16" r="10" fill="#2a9d8f"/>
  <circle cx="21" cy="16" r="10" fill="#eaa62f"/>
  <path d="M16 7.34a10 10 0 0 1 0 17.32a10 10 0 0 1 0-17.32" fill="#14443f"/>
</svg>
