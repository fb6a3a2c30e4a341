<svg xmlns="http://www.w3.org/2000/svg" viewBox="0 0 32 32">
  <rect width="32" height="32" rx="6" fill="#e8876b"/>
  <path d="M10 26V11a6 6 0 0 1 12 0v15z" fill="#fceedd"/>
  <path d="M5 17h22M5 26h22M7 17v9M13 17v9M19 17v9M25 17v9" stroke="#2f3238" stroke-width="2" stroke-linecap="round"/>
</svg>
