<svg xmlns="http://www.w3.org/2000/svg" viewBox="-5 -3.5 32 32">
  <rect x="-5" y="-3.5" width="32" height="32" fill="#efe1c0"/>
  <g stroke="#43280f" stroke-width=".7" stroke-linecap="round" stroke-linejoin="round">
    <path fill="#f9f0d9" d="M9 22C10 16 7 13 2.5 9.5L20 8.5C15 13 12.5 16 12.5 22Z"/>
    <path fill="none" stroke-width=".3" d="M10 17Q9 13 5.5 10.5M10 14.5L8 10M10.9 19V10M11.8 13.5L13.5 9M11.8 17Q13 12.5 16.5 9.5"/>
    <path fill="#b9834f" d="M1.5 8.5C2 4.5 7 2.5 12 3C17 2.5 21 5 21 8C18.5 10.5 15 9 12 10C8 11.3 4 11 1.5 8.5Z"/>
  </g>
</svg>
