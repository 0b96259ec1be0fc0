// The small drawings that stamps share. Each is centered on its origin, and has its name in its id.
import ../art/outline { perforated_square }

pub view Sprites() {
  <svg class="sprites" aria-hidden="true">
    <defs>
      <path id="perforated" d={perforated_square}/>
      <path id="postmark-rim" d="M-35 0a35 35 0 1 1 70 0a35 35 0 1 1-70 0"/>
      <clipPath id="perforations"><path d={perforated_square}/></clipPath>
      <pattern id="engraving" width="10" height="2.5" patternUnits="userSpaceOnUse">
        <path
          d="M0 1.2q2.5-.9 5 0t5 0"
          fill="none"
          stroke="#2c4030"
          stroke-width=".35"
          opacity=".2"
        />
      </pattern>
      <Countryside/>
      <Houses/>
      <Landmarks/>
    </defs>
  </svg>
}

view Countryside() {
  <g id="sprite-fir">
    <path d="M0 4v3.5"/>
    <path d="M0-9 4-2.5H2.2L6 4.5H-6l3.8-7H-4Z" fill="#2f6b4f"/>
    <path d="M0-8-3-3h1.8L-5 4h5Z" fill="#4b8c63" stroke="none"/>
  </g>
  <g id="sprite-oak">
    <path d="M-3 4a4 4 0 0 1-1.5-7 4.6 4.6 0 0 1 9 0A4 4 0 0 1 3 4Z" fill="#679c4d"/>
    <path d="M0 7.5V0m0 2.5 2-2" fill="none"/>
  </g>
  <g id="sprite-birch">
    <path d="M0-8c5 2 6.5 12 0 12S-5-6 0-8Z" fill="#d5a63e"/>
    <path d="M0 7.5V-2m0 3-1.8-2" fill="none"/>
  </g>
  <path id="sprite-ripple" d="M-4 0q1-1.5 2 0t2 0 2 0 2 0" fill="none" stroke="#e3f4f7"/>
  <path id="sprite-tuft" d="M-1.2 1.5-2.5-1M0 1.5V-2m1.2 3.5L2.5-1" stroke="#7d9a4a"/>
  <path id="sprite-poppies" d="M-3 1h.1M0-2h.1M3 1.5h.1" stroke="#d4553c" stroke-width="1.9"/>
  <g id="sprite-wheat" stroke="#a98a35" stroke-width=".5">
    <path d="M-5.5-5h14l-3 10h-14Z" fill="#ecd277"/>
    <path d="M-2.7-5l-3 10M.1-5l-3 10M2.9-5l-3 10M5.7-5l-3 10"/>
  </g>
  <g id="sprite-sheep" stroke-width=".5">
    <path d="M-1.8 1v2.8M1.5 1v2.8"/>
    <ellipse rx="3.4" ry="2.3" fill="#fffdf4"/>
    <circle cx="3.4" cy="-1.2" r="1.1" fill="#33302b"/>
  </g>
  <path
    id="sprite-haystack"
    d="M-3.5 3C-3.5-5 3.5-5 3.5 3ZM-1 3V0m2.2 3V1"
    fill="#e8c565"
    stroke-width=".5"
  />
}

view Houses() {
  <g id="sprite-cottage">
    <path d="M-5.5-1h11v7h-11Z" fill="#fff6e0"/>
    <path d="M-7-.5-4.5-6h6v-1.5h2V-6h1L7-.5Z" fill="#c8553d"/>
    <path d="M-2.5 6V2M2.2 1.5v2" stroke-width="1.8" stroke-linecap="butt"/>
  </g>
  <g id="sprite-townhouse">
    <path d="M-4.5-3h9v9.5h-9Z" fill="#f3cf8b"/>
    <path d="M-5.7-2.5 0-9l5.7 6.5Z" fill="#59688a"/>
    <path d="M-2-.8V1M2-.8V1M0 3v3.5" stroke-width="1.6" stroke-linecap="butt"/>
  </g>
}

view Landmarks() {
  <g id="sprite-station">
    <path d="M-16 9h32v3h-32Z" fill="#bdb4a2"/>
    <path d="M-13-2h26V9h-26Z" fill="#b5523c"/>
    <path d="M-15-1l3-6h24l3 6Z" fill="#3d4a63"/>
    <path d="M-5-1v-9l5-4.5 5 4.5v9Z" fill="#b5523c"/>
    <circle cy="-7" r="3.3" fill="#fffdf4"/>
    <path d="M0-9v2h1.6" fill="none"/>
    <path
      d="M-10 9V5a2 2 0 0 1 4 0v4ZM-2 9V5a2 2 0 0 1 4 0v4ZM6 9V5a2 2 0 0 1 4 0v4Z"
      fill="#ffe6a1"
    />
    <path
      d="M-14 .5h28"
      stroke="#fffdf4"
      stroke-width="2"
      stroke-dasharray="2.15"
      stroke-linecap="butt"
    />
  </g>
  <g id="sprite-watermill">
    <path d="M-12-3H6v14h-18Z" fill="#fff6e0"/>
    <path d="M-14-2l5-10H3L8-2Z" fill="#94613a"/>
    <path d="M-9 11V4h4v7Z" fill="#59688a"/>
    <circle cx="7" cy="5" r="7.5" fill="#94613a"/>
    <circle cx="7" cy="5" r="5.2" fill="#e9cd96"/>
    <path d="M7-3.5v17M-1.5 5h17M1-1l12 12M13-1 1 11"/>
  </g>
  <g id="sprite-sailboat">
    <path d="M-10 5h20l-4 5H-7Z" fill="#94432f"/>
    <path d="M0 5v-18C5-8 8-3 9 3H0" fill="#fffdf4"/>
    <path d="M-1.5-9V3H-9Z" fill="#e86a4a"/>
  </g>
  <g id="sprite-stag">
    <path d="M-8 3l-1 9M-5 3v9M2 3v9M4.5 3l1.5 9" stroke-width="1.3"/>
    <path d="M-10-2l2 .5H2L4-7l3-1 4.5 3-1 1.5H7.5L6 3q-1 2-4 2h-8q-4 0-3.5-5Z" fill="#b06f38"/>
    <path
      d="M5-7.5Q1-10 1-15m1.2 4.5L-1-11.5m3-.5 2-2.5M6.5-8Q10-10 10.5-15m-1 4 3-.8"
      fill="none"
      stroke-width="1"
    />
  </g>
  <g id="sprite-church">
    <path d="M-3 2h15v10H-3Z" fill="#fffdf4"/>
    <path d="M-3-4h13l3.5 6.5H-3Z" fill="#4f9c8b"/>
    <path d="M-11-4h8v16h-8Z" fill="#fffdf4"/>
    <path d="M-12-4l5-10 5 10ZM-7-14v-4m-1.5 1.5h3" fill="#4f9c8b"/>
    <path d="M-7 11V8M-7 1v-1.5M2 8V6M7.5 8V6" stroke-width="2.2"/>
  </g>
  <g id="sprite-castle">
    <path d="M0-8v-8l7 2-7 2" fill="#d4553c"/>
    <path d="M-5 2V-9h2.5v2h5v-2H5V2Z" fill="#c3bdb4"/>
    <path d="M-14 12V-5h2.5v2h2v-2H-7v6H7v-6h2.5v2h2v-2H14v17Z" fill="#e0dbd0"/>
    <path d="M-3 12V7.5a3 3 0 0 1 6 0V12Z" fill="#6b452c"/>
    <path d="M-10.5 1v2.5M10.5 1v2.5M0-4.5v2" stroke-width="1.4"/>
  </g>
  <g id="sprite-windmill">
    <path d="M-7 14l3-17h8l3 17Z" fill="#b5523c"/>
    <path d="M-5-2a5 6 0 0 1 10 0ZM-1.5 14V9.5h3V14Z" fill="#3d4a63"/>
    <path
      d="M0 0v-16h4.5v12H0M0 0h16v4.5H4V0M0 0v16h-4.5V4H0M0 0h-16v-4.5h12V0"
      transform="translate(0 -3) rotate(40)"
      fill="#fffdf4"
    />
  </g>
}
