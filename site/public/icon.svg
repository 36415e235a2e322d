<svg xmlns="http://www.w3.org/2000/svg" viewBox="-16 -16 32 32">
  <circle r="15" fill="#c8553a"/>
  <path d="M-10.5-10.5l21 21m0-21l-21 21" stroke="#33353d" stroke-width="4"/>
  <circle r="3.5" fill="#e9b95c"/>
</svg>
