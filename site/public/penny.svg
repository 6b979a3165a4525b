<svg xmlns="http://www.w3.org/2000/svg" viewBox="0 0 32 32">
  <circle cx="16" cy="16" r="15" fill="#d98a56" stroke="#5a3322" stroke-width="2"/>
  <path d="M9 22 7 11l5 4 4-7 4 7 5-4-2 11z" fill="#5a3322"/>
</svg>
