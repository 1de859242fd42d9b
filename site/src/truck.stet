// The truck, without its pipes.

// The top of the wind chest, which the pipes stand on.
pub const chest_left = 122.0
pub const chest_width = 440.0
pub const chest_top = 462.0

pub view Body() {
  <path class="feed" d="M680 548 H590 q-16 0 -16 -16 V490 q0 -12 -14 -12"/>
  <rect class="frame" x="128" y="508" width="620" height="26" rx="3"/>
  <rect class="tank" x="400" y="516" width="104" height="40" rx="14"/>
  <path class="straps" d="M422 516 v40 M482 516 v40"/>
  <rect class="chest" x={chest_left} y={chest_top} width={chest_width} height="32" rx="9"/>
  <rect
    fill="url(#shine-along)"
    x={chest_left}
    y={chest_top}
    width={chest_width}
    height="32"
    rx="9"
  />
  <rect class="deck" x="110" y="494" width="468" height="17" rx="2"/>
  <path class="bolts" d="M124 502.5 H570"/>
  <Cab/>
}

view Cab() {
  <path class="paint" d="M584 540 V412 q0 -24 24 -24 h46 q18 0 25 18 l17 48 h48 q28 2 30 30 v56Z"/>
  <path class="roof" d="M584 412 q0 -24 24 -24 h46 q15 0 22 12 H596 q-8 2 -12 12Z"/>
  <path class="glass" d="M600 454 v-36 q0 -10 10 -10 h42 q10 0 13 9 l13 37Z"/>
  <path class="glint" d="M622 454 l22 -46 h9 l-22 46Z"/>
  <path class="seams" d="M596 462 v62 h54 M684 462 v30 M604 472 h14 M716 468 h34 M716 476 h38"/>
  <path
    class="rust"
    d="M584 506 q12 -8 16 6 t14 12 q6 10 -2 16 h-28Z M726 454 h18 q10 1 17 6 q-14 8 -22 2 t-13 -8Z"
  />
  <text class="sign" x="640" y="498">"TOOT & SONS"</text>
  <path class="wing" d="M646 548 q2 -52 56 -52 q58 0 66 52Z"/>
  <path class="lamp" d="M768 470 q14 0 14 12 t-14 12Z"/>
  <rect class="bumper" x="754" y="534" width="34" height="13" rx="5"/>
  <rect class="frame" x="580" y="540" width="72" height="8" rx="3"/>
}

pub view Wheels() {
  <ellipse class="shadow" cx="450" cy="596" rx="345" ry="9"/>
  for x in [196, 286, 706] {
    <g transform="translate({x} 556)">
      <circle class="tire" r="38"/>
      <circle class="tread" r="38"/>
      <circle class="rim" r="21"/>
      <circle class="nuts" r="13"/>
      <circle class="hub" r="7"/>
    </g>
  }
}
