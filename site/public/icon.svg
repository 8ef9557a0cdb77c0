<svg xmlns="http://www.w3.org/2000/svg" viewBox="0 0 32 32">
  <path d="M2 8 L7 3 L16 16 L25 3 L30 8 M1 16 L5 11 L16 16 L27 11 L31 16 M1 24 L5 18 H27 L31 24 M6 30 L8 23 H24 L26 30" fill="none" stroke="#8a55d0" stroke-width="2" stroke-linecap="round" stroke-linejoin="round"/>
  <circle cx="16" cy="17" r="9" fill="#6f3db0"/>
  <path d="M12.5 15 h0 M19.5 15 h0" stroke="#fff" stroke-width="6" stroke-linecap="round"/>
  <path d="M12 15 h0 M19 15 h0" stroke="#2a1546" stroke-width="3" stroke-linecap="round"/>
  <path d="M12 21 Q16 26 20 21Z" fill="#fff"/>
</svg>
