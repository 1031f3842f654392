<svg xmlns="http://www.w3.org/2000/svg" viewBox="0 0 32 32">
  <rect width="32" height="32" rx="6" fill="#1f7480"/>
  <path d="M8 7q12-5 22 3-10 8-22 3z" fill="#f0b93a"/>
  <path d="M3 18q12-5 22 3-10 8-22 3z" fill="#f2665a"/>
</svg>
