<svg xmlns="http://www.w3.org/2000/svg" viewBox="0 0 32 32">
  <rect width="32" height="32" rx="6" fill="#0f1820"/>
  <path d="M10 3v26M3 22h26" stroke="#8fc7ff" stroke-width="2"/>
  <rect x="11" y="7" width="14" height="14" fill="#ff8a3d"/>
  <circle cx="10" cy="22" r="3.5" fill="#fff"/>
</svg>
