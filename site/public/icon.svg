<svg xmlns="http://www.w3.org/2000/svg" viewBox="0 0 32 32">
  <rect x="1" y="5" width="30" height="24" rx="4" fill="#c1bab0"/>
  <path d="M1 13h30M1 21h30M11 5v8M21 5v8M6 13v8M26 13v8" stroke="#463e39" stroke-width="1.5"/>
  <path d="M10 29v-7a6 6 0 0 1 12 0v7z" fill="#a8323e"/>
</svg>
