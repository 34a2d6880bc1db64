<svg xmlns="http://www.w3.org/2000/svg" viewBox="0 0 32 32">
  <rect width="32" height="32" rx="7" fill="#2c7a4b"/>
  <path d="M6.5 26v-5c0-6 4-11 9.5-14 5.5 3 9.5 8 9.5 14v5" fill="none" stroke="#fff" stroke-width="2.5" stroke-linecap="round" stroke-linejoin="round"/>
  <path d="M16 26c-4 0-5-3-5-6 2 0 4 1 5 3 1-3 3-5 5.5-5 0 4-1 8-5.5 8z" fill="#c4ec8a"/>
</svg>
