<svg xmlns="http://www.w3.org/2000/svg" viewBox="0 0 24 24" stroke="#46321f" stroke-linejoin="round">
  <path fill="#5fa548" d="M 16 8 Q 12 3 16 1 Q 19 3 17 7 Q 21 5 23 8 Q 21 12 16 8"/>
  <path fill="#f28a24" d="M 2 22 Q 4 12 10 7.5 C 15 4 20 9 16.5 14 Q 12 20 2 22"/>
</svg>
