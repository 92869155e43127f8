<g id="durian" stroke="#33261c" stroke-width="1.5" stroke-linejoin="round" stroke-linecap="round">
  <path d="M-3-30q0-12 5-18l6 3q-5 5-4 15z" fill="#8a6238"/>
  <polygon points="0,-36 4,-29 10,-34 12,-26 19,-28 19,-19 26,-18 23,-10 30,-6 25,0 30,6 23,10 26,18 19,19 19,28 12,26 10,34 4,29 0,36 -4,29 -10,34 -12,26 -19,28 -19,19 -26,18 -23,10 -30,6 -25,0 -30,-6 -23,-10 -26,-18 -19,-19 -19,-28 -12,-26 -10,-34 -4,-29" fill="#a9b552"/>
  <path d="M-11-14l3-6 3 6m9 0l3-6 3 6M-19-2l3-6 3 6m10 0l3-6 3 6m10 0l3-6 3 6M-12 10l3-6 3 6m11 0l3-6 3 6M-4 22l3-6 3 6" fill="none"/>
</g>
<g id="flourish" fill="none" stroke="#b08d45" stroke-width="1.5" stroke-linecap="round">
  <path d="M-110 0h50c20 0 24-12 36-10s8 16-2 14M110 0h-50c-20 0-24-12-36-10s-8 16 2 14"/>
  <path d="M0-7l7 7-7 7-7-7z" fill="#b08d45"/>
</g>
<g id="him" stroke="#33261c" stroke-width=".9" stroke-linejoin="round" stroke-linecap="round">
  <path d="M-5-1l1-22 3-7h3l1 8 5 1 3 6-3 6h-4l1 8z" fill="#fffdf6" stroke="#fffdf6" stroke-width="5"/>
  <path d="M-5-12h8l0 10h3v2h-6l-1-8-1 8h-4z" fill="#33261c"/>
  <path d="M-5-12q-2-11 4-12q5 1 4 12z" fill="#fff"/>
  <circle cx="1" cy="-27" r="4" fill="#d9a577"/>
  <path d="M-3-26q-1-5 4-5q-2 2-1 5z" fill="#fff"/>
  <path d="M3-20l1-4 2 2 2-3 1 3 3-1-1 5z" fill="#a9b552"/>
  <circle cx="6" cy="-15" r="6" fill="#a3301f"/>
  <path d="M-2-20l1 7 8 1" fill="none" stroke-width="3.4"/>
  <path d="M-2-20l1 7 8 1" fill="none" stroke="#fff" stroke-width="1.8"/>
</g>
<g id="her" stroke="#33261c" stroke-width=".9" stroke-linejoin="round" stroke-linecap="round">
  <path d="M-6-1l3-21 0-6h6v6l3 21z" fill="#fffdf6" stroke="#fffdf6" stroke-width="5"/>
  <path d="M-7 0l4-19q3-3 6 0l4 19z" fill="#35608f"/>
  <path d="M-4-17q4-6 8 0l-4 6z" fill="#f0cd5e"/>
  <circle cx="4" cy="-27" r="2.5" fill="#ddd"/>
  <circle cy="-24" r="4" fill="#d9a577"/>
  <path d="M-4-25q4-6 8 0v2q-3-3-8-2z" fill="#ddd"/>
</g>
<path id="car" d="M-13 0v-38h26v38zM-13-38l13-7 13 7M0-45v-14" fill="#e2b968" stroke="#33261c" stroke-width="1.5"/>
<path id="door" d="M-6 0v-19q6-6 12 0v19M3-10v2" fill="none"/>
<path id="bed" d="M-16 0v-12m0 9h32m0 3v-17m0 9h-32m22 0q4-7 9-2" fill="none" stroke-width="1.4"/>
<path id="piano" d="M-8 0v-10h-3v-3h5v-10h12v23h-2v-10h-10v10z" fill="none" stroke-width="1.2"/>
<path id="stove" d="M-13 0v-14h26v14M-8-3v-8h16v8zM-9-14v-7h11v7m0-5h7" fill="none" stroke-width="1.2"/>
<path id="desk" d="M-9 0v-12h18v12M-11-12h22M-3-12q3-7 6 0M-9-7h18" fill="none" stroke-width="1.2"/>
<path id="boiler" d="M-9 0v-16q9-10 18 0v16M-4-3v-7h8v7zM0-21v-9" fill="none" stroke-width="1.4"/>
<pattern id="earth" width="7" height="7" patternUnits="userSpaceOnUse">
  <path d="M0 7l7-7" stroke="#b08d45"/>
</pattern>
<g id="whiff" stroke="#33261c" stroke-width="1.2" stroke-linecap="round">
  <circle r="13" fill="#d3d982"/>
  <path d="M-4 5q-2-2.5 0-5t0-5M0 6q-2-3 0-6t0-6M4 5q-2-2.5 0-5t0-5" fill="none"/>
</g>
<g id="objection">
  <polygon points="0,-15 3.1,-9.5 8.8,-12.1 8.1,-5.9 14.3,-4.6 10,0 14.3,4.6 8.1,5.9 8.8,12.1 3.1,9.5 0,15 -3.1,9.5 -8.8,12.1 -8.1,5.9 -14.3,4.6 -10,0 -14.3,-4.6 -8.1,-5.9 -8.8,-12.1 -3.1,-9.5" fill="#33261c"/>
  <path d="M0-6v7M0 6v.1" stroke="#fbf4e0" stroke-width="3" stroke-linecap="round"/>
</g>
<g id="whisper" stroke="#35608f" stroke-linecap="round" stroke-linejoin="round">
  <path d="M-7-8h14q4 0 4 4v7q0 4-4 4h-8l-6 6v-6q-4 0-4-4v-7q0-4 4-4z" fill="#fffdf6" stroke-width="1.5"/>
  <path d="M-5 0h.1M0 0h.1M5 0h.1" stroke-width="3"/>
</g>
<circle id="teller" r="4.5" fill="#35608f" stroke="none"/>
<path id="heart" d="M0 9c-13-9-10-17-4.5-17q3.5 0 4.5 4q1-4 4.5-4c5.5 0 8.5 8-4.5 17z" fill="#a3301f" stroke="#fbf4e0" stroke-width="1"/>
<marker id="arrowhead" viewBox="-11 -6 13 12" markerUnits="userSpaceOnUse" markerWidth="13" markerHeight="12" orient="auto">
  <path d="M2 0l-13-5.5 3 5.5-3 5.5z" fill="#a3301f"/>
</marker>
<g id="piece" stroke="#7a5a1c" stroke-linecap="round">
  <path d="M-2-17c10-1 13 9 11 19s-6 16-11 15-5-8-5-15-4-18 5-19z" fill="#f3cf55" stroke-width="1.2"/>
  <path d="M0-11q5 8 1 20" fill="none" stroke-width=".7"/>
</g>
<g id="saucer">
  <path d="M-22 5q22-7 44 0q-5 10-22 10t-22-10z" fill="#fffdf6" stroke="#35608f" stroke-width="1.8"/>
  <use href="#piece" transform="translate(0 -1) rotate(-95) scale(.9)"/>
</g>
<g id="half" stroke="#7a5a1c" stroke-width="1.2" stroke-linejoin="round">
  <path d="M2-9c9 0 16 3 15 9s-8 8-15 8" fill="none" stroke-dasharray="2 3"/>
  <path d="M2-9c-11-1-19 4-18 11s10 6 18 6z" fill="#f3cf55"/>
  <path d="M-10 1q5-4 12-3" fill="none" stroke-width=".7"/>
</g>
<g id="plate" fill="none" stroke="#35608f">
  <circle r="114" fill="#fffdf6" stroke-width="2.5"/>
  <circle r="103" stroke-width="7" stroke-dasharray="0.1 13.38" stroke-linecap="round"/>
  <circle r="92" stroke-width="1.2"/>
</g>
