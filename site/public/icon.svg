<svg xmlns="http://www.w3.org/2000/svg" viewBox="0 0 32 32">
  <rect width="32" height="32" rx="7" fill="#b02a30"/>
  <path d="M22 13a6 6 0 1 0-5.5 6Q15.5 23 12 25l1 2q9-4 9-14Z" fill="#f2c14e"/>
</svg>
