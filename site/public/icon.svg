<svg xmlns="http://www.w3.org/2000/svg" viewBox="0 0 32 32">
  <rect width="32" height="32" rx="7" fill="#ffc566"/>
  <text x="16" y="24" font-family="Georgia, serif" font-size="25" font-weight="bold" text-anchor="middle" fill="#2b1706">9</text>
</svg>
