<svg xmlns="http://www.w3.org/2000/svg" viewBox="0 0 32 32">
  <rect x="5" y="2" width="22" height="28" rx="3" fill="#5b3420"/>
  <path d="M8 5h7v6H8zM17 5h7v6h-7zM8 13h7v6H8zM17 13h7v6h-7z" fill="#96603d"/>
  <path d="M5 21l22-5v11a3 3 0 0 1-3 3H8a3 3 0 0 1-3-3z" fill="#38b8a6"/>
</svg>
