<svg xmlns="http://www.w3.org/2000/svg" viewBox="0 0 32 32">
  <circle cx="16" cy="7" r="4" fill="none" stroke="#c9962f" stroke-width="3"/>
  <path d="M8 11h16l5 19H3z" fill="#e2b653"/>
  <text x="16" y="27" font-family="serif" font-size="17" font-weight="bold" text-anchor="middle" fill="#2c2016">?</text>
</svg>
