<svg xmlns="http://www.w3.org/2000/svg" viewBox="0 0 32 32">
  <rect width="32" height="32" rx="6" fill="#1d6b4f"/>
  <path d="M6 7h20v5H6zM6 15h5v10H6zM13.5 18h5v7h-5z" fill="#faf7f0"/>
  <path d="M21 15h5v10h-5z" fill="#f0a08f"/>
</svg>
