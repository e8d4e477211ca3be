<svg xmlns="http://www.w3.org/2000/svg" viewBox="4 -4 72 72" fill="none">
  <rect x="4" y="-4" width="72" height="72" rx="16" fill="#1a5066"/>
  <path d="M12,52C32,52 54,40 54,25C54,16 48,11 40,11" stroke="#fbfaf5" stroke-width="7" stroke-linecap="round"/>
  <path d="M26,25C26,40 48,52 68,52" stroke="#1a5066" stroke-width="15"/>
  <path d="M40,11C32,11 26,16 26,25C26,40 48,52 68,52" stroke="#fbfaf5" stroke-width="7" stroke-linecap="round"/>
</svg>
