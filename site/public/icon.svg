<svg xmlns="http://www.w3.org/2000/svg" viewBox="-16 -16 32 32">
  <circle r="15" fill="#f7a3b7"/>
  <path d="M0 0V-15M0 0L10.6 10.6M0 0H-15" stroke="#6d1230" stroke-width="2"/>
  <circle r="5" fill="#c4123a"/>
</svg>
