<svg xmlns="http://www.w3.org/2000/svg" viewBox="0 0 32 32">
  <rect width="32" height="32" rx="6" fill="#0d1322"/>
  <path d="M3 0h8L7 18z" fill="#5fd0d6"/>
  <path d="M11 0h11l-3 12 1 6-4 12-1-12-2-7z" fill="#ffbe5c"/>
  <path d="M22 0h8l-4 14z" fill="#a56bd0"/>
</svg>
