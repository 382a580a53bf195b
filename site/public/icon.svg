<svg xmlns="http://www.w3.org/2000/svg" viewBox="0 0 32 32">
  <rect width="32" height="32" rx="7" fill="#962c36"/>
  <g fill="none" stroke-width="5" stroke-linecap="round" stroke-linejoin="round">
    <path d="M8 6l8 8 8-8" stroke="#fffaf4"/>
    <path d="M8 17l8 8 8-8" stroke="#ffc848"/>
  </g>
</svg>
