<svg xmlns="http://www.w3.org/2000/svg" viewBox="0 0 32 32">
  <path d="M2 18c0 8 6 12 14 12s14-4 14-12z" fill="#52301a"/>
  <ellipse cx="16" cy="18" rx="14" ry="6" fill="#b8793f"/>
  <ellipse cx="16" cy="18" rx="11" ry="4.2" fill="#f5dc94"/>
  <path d="M14.5 0h3v10l2.5 4h-8l2.5-4z" fill="#c79a5e"/>
</svg>
