// The scrapyard at dusk. It runs well past the picture's sides, to fill a window of any shape.

pub view Scenery() {
  <g class="stars">
    for i in 0..70 {
      <circle cx={i * 373 % 1800 - 500} cy={i * i * 37 % 640 - 400} r={0.6 + F64(i % 3) * 0.35}/>
    }
  </g>
  <circle class="glow" cx="690" cy="400" r="150"/>
  <circle class="sun" cx="690" cy="400" r="92"/>
  <path
    class="hills"
    d="M-1200 470 Q-700 380 -350 440 T80 420 T470 450 T900 410 T1400 440 T2000 450 V620 H-1200Z"
  />
  <g class="junk">
    <path d="M-700 560 l90-70 60 10 50-60 80 20 40 50 90-20 60-50 70 10 40 40 60-20 40-46 50 6 20-22 44 14 26 50 60 18 30 70Z"/>
    <path d="M640 560 l70-80 50-8 26-44 52 8 16-26 60 12 34 52 80-20 50 40 90-56 70 30 120 92Z"/>
  </g>
  <rect class="fence" x="-1200" y="496" width="3200" height="80"/>
  <path class="fence-ribs" d="M-1200 536 H2000"/>
  <rect class="ground" x="-1200" y="570" width="3200" height="60"/>
  <path class="gravel" d="M-1200 604 H2000 M-1170 613 H2000"/>
}

pub view Mechanic() {
  <g class="mechanic" transform="translate(58 600)">
    <ellipse class="shadow" rx="34" ry="5"/>
    <rect class="gas" x="-44" y="-66" width="20" height="66" rx="9"/>
    <path class="hose" d="M-34 -66 v-8 C-30 -10 40 -10 34 -74"/>
    <path class="boots" d="M-15 0 v-12 h13 v6 l2 6Z M3 0 v-12 h12 v5 q9 1 9 7Z"/>
    <Figure/>
  </g>
}

// The mechanic herself, standing at the origin.
pub view Figure() {
  <g class="figure">
    <path class="sleeve" d="M-13 -88 q-12 12 -6 26"/>
    <rect class="shirt" x="-16" y="-97" width="32" height="34" rx="10"/>
    <path
      class="overalls"
      d="M-16 -10 V-68 h6 v-28 h4 v10 h12 v-10 h4 v28 h6 V-10 h-14 l-2 -36 -2 36Z"
    />
    <path class="hair" d="M-9 -114 q-18 2 -14 22 q10 -4 14 -14Z"/>
    <circle class="skin" cy="-109" r="13"/>
    <path class="face" d="M6 -111 v2 M2 -102 q4 2 7 -1"/>
    <g class="mask">
      <path d="M-8 -125 h18 q8 0 8 8 v16 q0 7 -8 7 h-8 q-6 -14 -10 -31Z"/>
      <rect x="8" y="-116" width="10" height="7" rx="1"/>
    </g>
    <path class="sleeve" d="M12 -88 q8 14 20 11"/>
    <path class="torch" d="M32 -74 l10 -18 h8"/>
    <circle class="skin" cx="34" cy="-78" r="5"/>
    <path class="pilot" d="M50 -95 q8 0 14 3 q-6 3 -14 3Z"/>
  </g>
}
