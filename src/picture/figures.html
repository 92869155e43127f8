<g id="durian" stroke="#33261c" stroke-width="1.5" stroke-linejoin="round" stroke-linecap="round">
  <path d="M-3-30q0-12 5-18l6 3q-5 5-4 15z" fill="#8a6238"/>
  <polygon points="0,-36 4,-29 10,-34 12,-26 19,-28 19,-19 26,-18 23,-10 30,-6 25,0 30,6 23,10 26,18 19,19 19,28 12,26 10,34 4,29 0,36 -4,29 -10,34 -12,26 -19,28 -19,19 -26,18 -23,10 -30,6 -25,0 -30,-6 -23,-10 -26,-18 -19,-19 -19,-28 -12,-26 -10,-34 -4,-29" fill="#a9b552"/>
  <path d="M-11-14l3-6 3 6m9 0l3-6 3 6M-19-2l3-6 3 6m10 0l3-6 3 6m10 0l3-6 3 6M-12 10l3-6 3 6m11 0l3-6 3 6M-4 22l3-6 3 6" fill="none"/>
</g>
<g id="flourish" fill="none" stroke="#b08d45" stroke-width="1.5" stroke-linecap="round">
  <path d="M-110 0h50c20 0 24-12 36-10s8 16-2 14M110 0h-50c-20 0-24-12-36-10s-8 16 2 14"/>
  <path d="M0-7l7 7-7 7-7-7z" fill="#b08d45"/>
</g>
