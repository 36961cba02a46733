<svg xmlns="http://www.w3.org/2000/svg" viewBox="-30 -52 76 76">
  <path d="M-1 -18 C-9 -36 0 -52 14 -49 C25 -46 23 -33 14 -34 C8 -35 11 -42 7 -42 C0 -41 1 -30 5 -18Z" fill="#2c5f8c"/>
  <path d="M14 -10 L44 2 L14 10Z" fill="#f4bb24"/>
  <circle r="21" fill="#5193bf"/>
  <circle cx="6" cy="-5" r="6" fill="#26221f" stroke="#fffdf6" stroke-width="4"/>
</svg>
