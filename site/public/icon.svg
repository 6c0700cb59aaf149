<svg xmlns="http://www.w3.org/2000/svg" viewBox="0 0 32 32" fill="none" stroke-width="2.5">
  <rect width="32" height="32" rx="7" fill="#22214d"/>
  <ellipse cx="10" cy="16" rx="4" ry="8" stroke="#5ee2d0"/>
  <ellipse cx="22" cy="16" rx="4" ry="8" stroke="#ff8aa0"/>
</svg>
