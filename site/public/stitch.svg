<svg xmlns="http://www.w3.org/2000/svg" viewBox="0 0 10 8" width="10" height="8">
  <!-- One knit stitch in light and shade, to tile over any color of yarn. -->
  <defs>
    <g id="v">
      <ellipse cx="2.55" cy="4" rx="2.15" ry="5.6" transform="rotate(-20 2.55 4)"/>
      <ellipse cx="7.45" cy="4" rx="2.15" ry="5.6" transform="rotate(20 7.45 4)"/>
    </g>
    <mask id="gaps">
      <rect width="10" height="8" fill="#fff"/>
      <g stroke="#fff" stroke-width="0.5"><use href="#v" y="8"/><use href="#v"/><use href="#v" y="-8"/></g>
    </mask>
  </defs>
  <rect width="10" height="8" opacity="0.4" mask="url(#gaps)"/>
</svg>
