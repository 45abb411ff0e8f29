<svg xmlns="http://www.w3.org/2000/svg" viewBox="0 0 32 32" stroke-linecap="round" stroke-linejoin="round">
  <path d="M8 4h23l-7 24H1z" fill="#cfeef5" stroke="#14708c"/>
  <path d="M19 12l-3 11h5" fill="none" stroke="#4aa6c0" stroke-width="3"/>
  <path d="M12 9L9 20h5" fill="none" stroke="#1b1c33" stroke-width="3"/>
</svg>
