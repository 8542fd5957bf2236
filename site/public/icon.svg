<svg xmlns="http://www.w3.org/2000/svg" viewBox="0 0 32 32">
  <rect width="32" height="32" rx="7" fill="#0d2f33"/>
  <path d="M7 21a9 10 0 0 1 18 0z" fill="#f2564d"/>
  <rect x="4" y="21" width="24" height="5" rx="2" fill="#f6c759"/>
</svg>
