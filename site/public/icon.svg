<svg xmlns="http://www.w3.org/2000/svg" viewBox="0 0 30 30" fill-opacity=".7">
  <circle cx="10" cy="15" r="10" fill="#2f7de1"/>
  <circle cx="20" cy="15" r="10" fill="#e07b1f"/>
</svg>
