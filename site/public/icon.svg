<svg xmlns="http://www.w3.org/2000/svg" viewBox="0 0 32 32">
  <rect width="32" height="32" rx="6" fill="#102430"/>
  <path d="M3 21h8v8H3zm18 0h8v8h-8z" fill="#ece4d6"/>
  <path d="M12 21h8v8h-8z" fill="#f9cc62"/>
  <circle cx="7" cy="10" r="3.5" fill="#fa5a42"/>
  <circle cx="16" cy="16.5" r="3.5" fill="#f9cc62"/>
  <circle cx="25" cy="7" r="3.5" fill="#42fae1"/>
</svg>
