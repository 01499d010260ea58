<svg xmlns="http://www.w3.org/2000/svg" viewBox="-26 -26 52 52">
  <circle r="24" fill="#f3ecdc" stroke="#c59d52" stroke-width="3"/>
  <g transform="rotate(-25)">
    <path fill="#d3303a" d="M17-5.6L22-2.6L17-2ZM1 8h1.4v3.2h3v1.3h-6v-1.3h1.6Z"/>
    <path fill="#66728f" d="M10.5-6.5C8-3.5 4-6.5-2-5.8C-8-5-12-2.8-21-2.6V2.2C-11 2.6-8 9 2 9C10 9 15.5 5 16-2Z"/>
    <path fill="#c3cbdb" d="M6.5-1C5-6.5-6-6.5-15.5 .2C-9 2.5-5 6 1 5.6C5 5.3 7.2 2.5 6.5-1Z"/>
    <circle fill="#48536f" cx="13.6" cy="-4.4" r="4.5"/>
  </g>
</svg>
