<svg xmlns="http://www.w3.org/2000/svg" viewBox="0 0 32 32">
  <circle cx="16" cy="4" r="4" fill="#f5bd45"/>
  <path d="M9 8h14l-3 4c10 4 7 11-1 17l3 3H10l3-3C5 23 2 16 12 12z" fill="#cf6f3f"/>
</svg>
