<svg xmlns="http://www.w3.org/2000/svg" viewBox="0 0 32 32">
  <rect width="32" height="32" rx="7" fill="#2a1b3d"/>
  <path d="M4 9c6 0 5 12 10 12 3 0 3-3 6-3s3 8 8 8" fill="none" stroke="#d93f4c" stroke-width="4" stroke-linecap="round"/>
  <path d="M22 3l1.4 4.6L28 9l-4.6 1.4L22 15l-1.4-4.6L16 9l4.6-1.4z" fill="#ffd257"/>
</svg>
