<svg xmlns="http://www.w3.org/2000/svg" viewBox="0 0 32 32" stroke="#33452b" stroke-width="1.5" stroke-linejoin="round">
  <path d="M5 20v7h4v-7M16 20v7h4v-7" fill="#b4cf6b"/>
  <circle cx="26" cy="15" r="5" fill="#b4cf6b"/>
  <path d="M1 21C1 4 23 4 23 21z" fill="#4c8952"/>
  <path d="M27 14h.1" stroke-width="2" stroke-linecap="round"/>
</svg>
