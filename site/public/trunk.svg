<svg xmlns="http://www.w3.org/2000/svg" viewBox="0 0 32 32">
  <path d="M17 14l4-9 7-2" fill="none" stroke="#25bfb1" stroke-width="4" stroke-linecap="round" stroke-linejoin="round"/>
  <rect x="2" y="12" width="28" height="18" rx="3" fill="#962642"/>
  <path d="M9 12v18M23 12v18M2 18h28" stroke="#f2c464" stroke-width="2"/>
</svg>
