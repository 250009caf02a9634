<svg xmlns="http://www.w3.org/2000/svg" viewBox="0 0 32 32" stroke="#c99f4a" stroke-width="2.5">
  <circle cx="16" cy="5.5" r="3.5" fill="none"/>
  <circle cx="16" cy="20" r="10.5" fill="#86295c"/>
</svg>
