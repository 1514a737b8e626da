<svg xmlns="http://www.w3.org/2000/svg" viewBox="0 0 32 32" fill="none" stroke-width="4">
  <path d="M2 25a14 14 0 0 1 28 0" stroke="#f4686a"/>
  <path d="M6 25a10 10 0 0 1 20 0" stroke="#f6c744"/>
  <path d="M10 25a6 6 0 0 1 12 0" stroke="#5fa8f6"/>
</svg>
