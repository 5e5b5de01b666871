<svg xmlns="http://www.w3.org/2000/svg" viewBox="0 0 32 32">
  <rect width="32" height="32" rx="7" fill="#7d1c42"/>
  <path d="M8 4h16c-5 8 5 16 0 24H8c5-8-5-16 0-24z" fill="#5cc4bd" stroke="#fdf0d5" stroke-width="2" stroke-linejoin="round"/>
  <ellipse cx="15" cy="11" rx="4" ry="4" fill="#ffc928"/>
  <ellipse cx="17" cy="21" rx="5" ry="2.5" fill="#ffc928"/>
</svg>
