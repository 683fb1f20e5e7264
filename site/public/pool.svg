<svg xmlns="http://www.w3.org/2000/svg" viewBox="0 0 480 220">
  <path fill="#4c9be8" d="M0 186 80 150l80-16 80-44 80-16 80-48 80-26v34l-80 18-80 44-80 20-80 40-80 16-80 26z"/>
  <path fill="#f0a93b" d="m0 198 80-26 80-16 80-40 80-20 80-44 80-18v82l-80 14-80 20-80 12-80 18-80 12-80 16z"/>
  <path fill="#3dbb9b" d="m0 208 80-16 80-12 80-18 80-12 80-20 80-14v20l-80 18-80 12-80 16-80 14-80 10-80 14z"/>
  <path fill="none" stroke="#7b8794" stroke-width="2" stroke-dasharray="5 5" d="M193 116h287"/>
  <circle cx="193" cy="116" r="5" fill="#7b8794"/>
</svg>
