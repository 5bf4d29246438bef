<svg xmlns="http://www.w3.org/2000/svg" viewBox="0 0 32 32">
  <rect width="32" height="32" rx="7" fill="#0f1626"/>
  <path d="M5 16q5.5-17 11 0t11 0" fill="none" stroke="#ffd77a" stroke-width="3" stroke-linecap="round"/>
</svg>
