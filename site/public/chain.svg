<svg xmlns="http://www.w3.org/2000/svg" viewBox="0 0 24 14" preserveAspectRatio="none" fill="none" stroke-linecap="round">
  <rect x="3.5" y="2" width="17" height="10" rx="5" stroke="#c99f4a" stroke-width="2.2"/>
  <path d="M0 7h6M18 7h6" stroke="#f3dc9b" stroke-width="3"/>
</svg>
