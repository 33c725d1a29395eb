<svg xmlns="http://www.w3.org/2000/svg" width="32" height="32" stroke="#2b1a10" stroke-width="1.5" stroke-linejoin="round">
  <path d="M2 21L19 4l10 10l-14 14H9z" fill="#ef9a96"/>
  <path d="M10 13l9-9l10 10l-9 9z" fill="#2d5590"/>
</svg>
