<svg xmlns="http://www.w3.org/2000/svg" viewBox="0 0 40 20" fill="#a3203f" stroke="#f3dc9b" stroke-width="3" stroke-linejoin="round">
  <path d="M20 14C14 1 3 0 3 8s11 7 17 6C26 1 37 0 37 8s-11 7-17 6Z"/>
  <circle cx="20" cy="14" r="3" fill="#f3dc9b"/>
</svg>
