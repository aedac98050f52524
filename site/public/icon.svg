<svg xmlns="http://www.w3.org/2000/svg" viewBox="0 0 100 100">
  <path fill="#1b7a45" d="M30 5 40 13h20l10-8 30 18-9 24-10-5v53H19V42L9 47 0 23z"/>
</svg>
