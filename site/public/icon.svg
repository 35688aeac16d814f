<svg xmlns="http://www.w3.org/2000/svg" viewBox="-4 -5 56 56">
  <circle cx="24" cy="23" r="28" fill="#201a38"/>
  <path d="M19 24 L36 41 L45 32 L41 28 L37 31 L24 19 A10 10 0 1 0 19 24Z" fill="#f3c04e"/>
  <circle cx="15" cy="15" r="4" fill="#201a38"/>
</svg>
