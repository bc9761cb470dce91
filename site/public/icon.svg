<svg xmlns="http://www.w3.org/2000/svg" viewBox="0 0 32 32">
  <rect width="32" height="32" rx="7" fill="#36407f"/>
  <path d="M16 5 3 27h26z" fill="#ffd166"/>
  <path d="m16 5 2 10-3 4 3 8h11z" fill="#e08a2e"/>
</svg>
