<svg xmlns="http://www.w3.org/2000/svg" viewBox="0 0 32 32">
  <rect width="32" height="32" rx="6" fill="#262050"/>
  <path d="M5 4h6v21H5z" fill="#e5b94e"/>
  <path d="M13 9h6v16h-6z" fill="#c3ccd6"/>
  <path d="M21 14h6v11h-6z" fill="#d4794a"/>
  <rect x="3" y="24" width="26" height="5" rx="2" fill="#3b9c98"/>
</svg>
