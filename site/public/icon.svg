<svg xmlns="http://www.w3.org/2000/svg" viewBox="0 0 32 32" stroke-width="4" stroke-linecap="round">
  <rect width="32" height="32" rx="6" fill="#ffe07a"/>
  <path d="M5 9l22 14" stroke="#1f1d2b"/>
  <path d="M6 16l9-10" stroke="#1668b8"/>
  <path d="M17 26l9-10" stroke="#cf4a16"/>
</svg>
